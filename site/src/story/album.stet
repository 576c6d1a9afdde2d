import json { Json }
import ../paper/design { Design }
import ./courtyard { Plight }
import ./household { Household }
import ./tale

// The codes of the designs that the player has finished. Their endings are worked out afresh.
pub data Album { codes: List<Text> = [] }
pub Album is Json

pub fn Album.add(edit self, design: Design) {
  claim @codes
    == if (old @codes).has(design.code()) { old @codes } else { old @codes + [design.code()] }

  if not @codes.has(design.code()) { @codes.push(design.code()) }
}

spec fn has_endings_of(found: Map<Plight, Design>, code: Str) -> Bool {
  design = Design.from_code(code) else return true
  not design.is_finished() or every household: Household {
    found.has(tale.courtyard_after(:mynah, design.cuts).plight(household))
  }
}

// Each ending that has been found, with the first design that led to it.
pub fn Album.endings(self) -> Map<Plight, Design> {
  // No ending is given away, and none is shown with a design that doesn't lead to it.
  claim every plight, shown in result {
    shown.is_finished() and @codes.has(shown.code()) and any household: Household {
      tale.courtyard_after(:mynah, shown.cuts).plight(household) == plight
    }
  }

  claim every code in @codes { has_endings_of(result, code) }

  var found = Map<Plight, Design>()
  for done, code in @codes {
    invariant every earlier in @codes[..done] { has_endings_of(found, earlier) }

    design = Design.from_code(code) else continue
    if not design.is_finished() { continue }
    end = tale.courtyard_now(:mynah, design)
    spec before = found
    for seen, household in Household.all {
      invariant every plight, _ in before { found.has(plight) }
      invariant every other in Household.all[..seen] { found.has(end.plight(other)) }

      if not found.has(end.plight(household)) { found[end.plight(household)] = copy design }
    }
  }

  found
}

test "an ending is counted once, and a damaged or unfinished code isn't counted" {
  expect Album { codes: ["hhgswh", "swgwgh", "ss", "nonsense"] }.endings().size == 4
  expect Album { codes: ["hhgswh", "swgwwh"] }.endings().size == 5
}

test "an ending is shown with the first design that led to it" {
  found = Album { codes: ["hhgswh", "swgwwh"] }.endings()
  expect found.get(:xiaoman(:happy))?.code() == "hhgswh"
  expect found.get(:shen(:happy))?.code() == "hhgswh"
  expect found.get(:xiaoman(:stranded))?.code() == "swgwwh"
}
