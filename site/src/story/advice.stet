// The paper cutter's hints. There are only 4,096 designs, so she simply tries them.
import ../paper/design { Design }
import ../paper/motif { Motif }
import ./courtyard { Courtyard }
import ./household { Household }
import ./opening { Opening }
import ./tale { courtyard_after, courtyard_now, next_morning }

pub type Advice = cut(Motif) | keep_only(cuts: Int) | all_is_well

spec fn is_winnable(from: Courtyard, cuts_left: Int) -> Bool {
  if cuts_left <= 0 { return from.is_all_happy() }
  any motif: Motif { is_winnable(next_morning(from, motif), cuts_left - 1) }
}

spec fn can_end_happily(opening: Opening, cuts: [Motif]) -> Bool {
  is_winnable(courtyard_after(opening, cuts), 6 - cuts.size)
}

// So however a design has gone, a hint has somewhere to send the player back to.
pub proof fn the_puzzle_can_be_won() {
  claim every opening: Opening { can_end_happily(opening, []) }
  claim every first: Motif { can_end_happily(:mynah, [first]) }
}

pub fn advise(opening: Opening, design: Design) -> Advice {
  spec cuts = design.cuts
  claim (result == :all_is_well)
    == (cuts.size == 6 and courtyard_after(opening, cuts).is_all_happy())
  claim if result is :cut(next) { cuts.size < 6 and can_end_happily(opening, cuts + [next]) }

  // The player is never sent back to another dead end, or made to give up a cut for nothing.
  claim if result is :keep_only(kept) {
    0 <= kept < cuts.size
      and (opening != :mynah or kept >= 1)
      and can_end_happily(opening, cuts[..kept])
      and every more in kept + 1..=cuts.size { not can_end_happily(opening, cuts[..more]) }
  }

  proof the_puzzle_can_be_won()
  now = courtyard_now(opening, design)
  if design.is_finished() {
    if now.is_all_happy() { return :all_is_well }
  } else if best_cut(now, design.cuts_left()) is some(motif) {
    return :cut(motif)
  }

  :keep_only(cuts_worth_keeping(opening, design))
}

fn best_cut(from: Courtyard, cuts_left: Int) -> Motif? {
  require cuts_left > 0
  claim (result is not none) == is_winnable(from, cuts_left)
  claim if result is some(best) { is_winnable(next_morning(from, best), cuts_left - 1) }

  for motif in Motif.all {
    after = next_morning(from, motif)
    if cuts_left == 1 {
      if after.is_all_happy() { return motif }
    } else if best_cut(after, cuts_left - 1) is not none {
      return motif
    }
  }

  none
}

fn cuts_worth_keeping(opening: Opening, design: Design) -> Int {
  spec cuts = design.cuts
  claim result == 0 or (0 < result < cuts.size and can_end_happily(opening, cuts[..result]))
  claim every more in result + 1..cuts.size { not can_end_happily(opening, cuts[..more]) }

  for kept in reverse 1..design.cuts.size {
    earlier = design.first(kept)
    if best_cut(courtyard_now(opening, earlier), earlier.cuts_left()) is not none { return kept }
  }

  0
}

spec fn has_a_happy_ending(household: Household, from: Courtyard, cuts_left: Int) -> Bool {
  if cuts_left <= 0 { return from.is_happy(household) }
  any motif: Motif {
    has_a_happy_ending(household, next_morning(from, motif), cuts_left - 1)
  }
}

// The households that can no longer end happily. A sheet can be lost with none, since each may
// need different cuts.
pub fn too_late_for(opening: Opening, design: Design) -> List<Household> {
  spec today = courtyard_after(opening, design.cuts)
  claim result == Household.all.filter(
    household => not has_a_happy_ending(household, today, 6 - design.cuts.size)
  )

  now = courtyard_now(opening, design)
  Household.all.filter(household => not still_has_time(household, now, design.cuts_left()))
}

// Happiness can be lost again, so only the last day counts.
fn still_has_time(household: Household, from: Courtyard, cuts_left: Int) -> Bool {
  require cuts_left >= 0
  claim result == has_a_happy_ending(household, from, cuts_left)

  if cuts_left == 0 { return from.is_happy(household) }
  for motif in Motif.all {
    if still_has_time(household, next_morning(from, motif), cuts_left - 1) { return true }
  }

  false
}

// A household that does end happily was never named along the way.
pub proof fn nobody_is_given_up_too_soon(
  opening: Opening,
  finished: Design,
  earlier: Design,
  household: Household,
) {
  require finished.cuts.size == 6 and earlier.cuts == finished.cuts[..earlier.cuts.size]
  require courtyard_after(opening, finished.cuts).is_happy(household)
  claim not too_late_for(opening, earlier).has(household)
  decreases 6 - earlier.cuts.size

  if earlier.cuts.size < 6 {
    nobody_is_given_up_too_soon(opening, finished, finished.first(earlier.cuts.size + 1), household)
  }
}
