const openings = ["", "opening=order&", "opening=week&", "opening=train&"];

function codesOf(cuts) {
  if (cuts === 0) return [""];
  return codesOf(cuts - 1).flatMap((code) => [..."swgh"].map((motif) => code + motif));
}

// The queries of all the sheets that have this many cuts.
export function sheetsWith(cuts) {
  return openings.flatMap((opening) => codesOf(cuts).map((code) => `?${opening}cuts=${code}`));
}
