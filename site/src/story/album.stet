import json { Json }
import ./attempt { Attempt }
import ./courtyard { Courtyard, Plight }
import ./household { Household }
import ./opening { Opening }
import ./tale

// The codes of the attempts that the player has finished, in order. Their endings are worked out
// afresh.
pub data Album { codes: List<Text> = [] }
pub Album is Json

pub fn Album.add(edit self, attempt: Attempt) {
  claim @codes
    == if (old @codes).has(attempt.code()) { old @codes } else { old @codes + [attempt.code()] }

  if not @codes.has(attempt.code()) { @codes.push(attempt.code()) }
}

spec fn end_of(attempt: Attempt) -> Courtyard {
  tale.courtyard_after(attempt.opening, attempt.design.cuts)
}

spec fn has_endings_of(found: Map<Plight, Attempt>, code: Str) -> Bool {
  attempt = Attempt.from_code(code) else return true
  not attempt.design.is_finished()
    or every household: Household { found.has(end_of(attempt).plight(household)) }
}

// Each ending that has been found, with the first attempt that led to it.
pub fn Album.endings(self) -> Map<Plight, Attempt> {
  // No ending is given away, and none is shown with a design or an opening that doesn't lead to it.
  claim every plight, shown in result {
    shown.design.is_finished()
      and @codes.has(shown.code())
      and any household: Household { end_of(shown).plight(household) == plight }
  }

  claim every code in @codes { has_endings_of(result, code) }

  var found = Map<Plight, Attempt>()
  for done, code in @codes {
    invariant every earlier in @codes[..done] { has_endings_of(found, earlier) }

    attempt = Attempt.from_code(code) else continue
    if not attempt.design.is_finished() { continue }
    end = tale.courtyard_now(attempt.opening, attempt.design)
    spec before = found
    for seen, household in Household.all {
      invariant every plight, _ in before { found.has(plight) }
      invariant every other in Household.all[..seen] { found.has(end.plight(other)) }

      if not found.has(end.plight(household)) { found[end.plight(household)] = copy attempt }
    }
  }

  found
}

// How many windows a code made happy, if it's a finished design of this opening.
spec fn result_in(opening: Opening, code: Str) -> Int? {
  attempt = try Attempt.from_code(code)
  if attempt.opening == opening and attempt.design.is_finished() {
    end_of(attempt).happy_count()
  } else {
    none
  }
}

// The most happy windows of any design that has been finished in this opening.
pub fn Album.best_result(self, opening: Opening) -> Int? {
  claim result is none or any code in @codes { result_in(opening, code) == result }
  claim every code in @codes {
    if result_in(opening, code) is some(count) { result is some(best) and count <= best }
  }

  @codes.filter_map(code => happy_windows(opening, code)).max()
}

fn happy_windows(opening: Opening, code: Str) -> Int? {
  claim result == result_in(opening, code)

  attempt = try Attempt.from_code(code)
  if attempt.opening != opening or not attempt.design.is_finished() { return none }
  tale.courtyard_now(opening, attempt.design).happy_count()
}

spec fn is_won(album: Album, opening: Opening) -> Bool {
  any code in album.codes { result_in(opening, code) == 4 }
}

// The first opening, other than `current`, that hasn't been won.
pub fn Album.next_to_win(self, current: Opening) -> Opening? {
  claim if result is some(offered) { offered != current and not is_won(self, offered) }
  claim every opening: Opening {
    opening == current
      or is_won(self, opening)
      or (result is some(offered) and Int(offered) <= Int(opening))
  }

  Opening.all.first_where(opening => opening != current and @best_result(opening) != 4)
}

test "an ending is counted once, and a damaged or unfinished code isn't counted" {
  expect Album { codes: ["hhgswh", "swgwgh", "ss", "nonsense"] }.endings().size == 4
  expect Album { codes: ["hhgswh", "swgwwh"] }.endings().size == 5
}

test "an ending is shown with the first design that led to it" {
  found = Album { codes: ["hhgswh", "swgwwh"] }.endings()
  expect found.get(:xiaoman(:happy))?.code() == "hhgswh"
  expect found.get(:shen(:happy))?.code() == "hhgswh"
  expect found.get(:xiaoman(:stranded))?.code() == "swgwwh"
}

test "the first design to find an ending keeps it, whichever opening came first" {
  found = Album { codes: ["order:hhgswh", "hhgswh", "train:ghhgwh"] }.endings()
  expect found.size == 6
  expect found.get(:duoduo(:happy))?.opening == :order
  expect found.get(:shen(:reunited))?.opening == :order
  expect found.get(:shen(:happy))?.opening == :mynah
}

test "a code with an unknown opening, or with damaged cuts, isn't counted" {
  codes: List<Text> = ["spring:hhgswh", ":hhgswh", "week:hh", "week:", "week:order:hhgswh"]
  expect Album { codes }.endings().size == 0
}

test "a best result is the most happy windows in its own opening, and may be none of them" {
  album = Album { codes: ["hhhhhs", "order:swghhw", "order:hhgswh", "week:whh", "nonsense"] }
  expect Opening.all.map(opening => album.best_result(opening)) == [some(0), some(4), none, none]
}

test "the opening on offer is the first other one that isn't won" {
  expect Album {}.next_to_win(:mynah) == :order
  expect Album {}.next_to_win(:train) == :mynah
  expect Album { codes: ["hhgswh", "order:hhgswh"] }.next_to_win(:train) == :order

  three_won = Album { codes: ["hhgswh", "order:swghhw", "train:ghhgwh"] }
  expect three_won.next_to_win(:train) == :week
  expect three_won.next_to_win(:week) is none
}
