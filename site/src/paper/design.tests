test "a design keeps its first six cuts, and its code reads back" (motifs: List<Motif>) {
  var design = Design()
  for motif in motifs { design = design.with_cut(motif) }

  expect design.cuts == motifs[..min(6, motifs.size)]
  expect Design.from_code(design.code()) == design
}

test "a code has a letter for each cut" {
  design = Design.from_code("hgws") else panic("the code is valid")
  expect design.cuts == [:home, :give, :wait, :speak]
  expect design.first(2).code() == "hg"
  expect design.first(0).code() == ""
  expect design.first(4).code() == "hgws"
}

test "a damaged code is refused" {
  expect Design.from_code(each("sxw", "sssssss", "S", " s", "福")) is none
}
