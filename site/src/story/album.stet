import json { Json }
import ./attempt { Attempt }
import ./courtyard { Courtyard, Plight }
import ./household { Household }
import ./tale

// The codes of the attempts that the player has finished, in order. Their endings are worked out
// afresh.
pub data Album { codes: List<Text> = [] }
pub Album is Json

pub fn Album.add(edit self, attempt: Attempt) {
  claim @codes
    == if (old @codes).has(attempt.code()) { old @codes } else { old @codes + [attempt.code()] }

  if not @codes.has(attempt.code()) { @codes.push(attempt.code()) }
}

spec fn end_of(attempt: Attempt) -> Courtyard {
  tale.courtyard_after(attempt.opening, attempt.design.cuts)
}

spec fn has_endings_of(found: Map<Plight, Attempt>, code: Str) -> Bool {
  attempt = Attempt.from_code(code) else return true
  not attempt.design.is_finished()
    or every household: Household { found.has(end_of(attempt).plight(household)) }
}

// Each ending that has been found, with the first attempt that led to it.
pub fn Album.endings(self) -> Map<Plight, Attempt> {
  // No ending is given away, and none is shown with a design or an opening that doesn't lead to it.
  claim every plight, shown in result {
    shown.design.is_finished()
      and @codes.has(shown.code())
      and any household: Household { end_of(shown).plight(household) == plight }
  }

  claim every code in @codes { has_endings_of(result, code) }

  var found = Map<Plight, Attempt>()
  for done, code in @codes {
    invariant every earlier in @codes[..done] { has_endings_of(found, earlier) }

    attempt = Attempt.from_code(code) else continue
    if not attempt.design.is_finished() { continue }
    end = tale.courtyard_now(attempt.opening, attempt.design)
    spec before = found
    for seen, household in Household.all {
      invariant every plight, _ in before { found.has(plight) }
      invariant every other in Household.all[..seen] { found.has(end.plight(other)) }

      if not found.has(end.plight(household)) { found[end.plight(household)] = copy attempt }
    }
  }

  found
}

test "an ending is counted once, and a damaged or unfinished code isn't counted" {
  expect Album { codes: ["hhgswh", "swgwgh", "ss", "nonsense"] }.endings().size == 4
  expect Album { codes: ["hhgswh", "swgwwh"] }.endings().size == 5
}

test "an ending is shown with the first design that led to it" {
  found = Album { codes: ["hhgswh", "swgwwh"] }.endings()
  expect found.get(:xiaoman(:happy))?.code() == "hhgswh"
  expect found.get(:shen(:happy))?.code() == "hhgswh"
  expect found.get(:xiaoman(:stranded))?.code() == "swgwwh"
}

test "the first design to find an ending keeps it, whichever opening came first" {
  found = Album { codes: ["order:hhgswh", "hhgswh", "train:ghhgwh"] }.endings()
  expect found.size == 6
  expect found.get(:duoduo(:happy))?.opening == :order
  expect found.get(:shen(:reunited))?.opening == :order
  expect found.get(:shen(:happy))?.opening == :mynah
}

test "a code with an unknown opening, or with damaged cuts, isn't counted" {
  codes: List<Text> = ["spring:hhgswh", ":hhgswh", "week:hh", "week:", "week:order:hhgswh"]
  expect Album { codes }.endings().size == 0
}
