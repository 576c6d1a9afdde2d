import json { Json }
import ../paper/design { Design }
import ./courtyard { Plight }
import ./household { Household }
import ./tale

// The codes of the designs that the player has finished. Their endings are worked out afresh.
pub data Album { codes: List<Text> = [] }
pub Album is Json

pub fn Album.add(edit self, design: Design) {
  if not @codes.has(design.code()) { @codes.push(design.code()) }
}

// Each ending that has been found, with the first design that led to it.
pub fn Album.endings(self) -> Map<Plight, Design> {
  var found = Map<Plight, Design>()
  for code in @codes {
    design = Design.from_code(code) else continue
    if not design.is_finished() { continue }
    end = tale.latest(tale.days(design))
    for household in Household.all {
      if not found.has(end.plight(household)) { found[end.plight(household)] = copy design }
    }
  }

  found
}

test "an ending is counted once, and a damaged or unfinished code isn't counted" {
  expect Album { codes: ["hhgswh", "swgwgh", "ss", "nonsense"] }.endings().size == 4
  expect Album { codes: ["hhgswh", "swgwwh"] }.endings().size == 5
}
