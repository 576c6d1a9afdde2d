// A household remembers its past, in its words alone.
part of tale

spec fn repeats_a_deed(day: Day, household: Household) -> Bool {
  today = first_deed(day.before, day.motif, household)
  any past in prologue.deeds_of(day.opening, household) + day.earlier {
    first_deed(past.0, past.1, household) == today
  }
}

spec fn repeats_an_outcome(day: Day, household: Household) -> Bool {
  today = first_telling(day.before, day.motif, household).outcome
  any past in prologue.deeds_of(day.opening, household) + day.earlier {
    memory.is_same_news(first_telling(past.0, past.1, household).outcome, today)
  }
}

spec fn pasts_look_alike(day: Day, other: Day, household: Household) -> Bool {
  repeats_a_deed(day, household) == repeats_a_deed(other, household)
    and repeats_an_outcome(day, household) == repeats_an_outcome(other, household)
}

pub proof fn only_a_repeat_is_retold(day: Day, household: Household) {
  spec told = day.episode(household)
  spec first = first_telling(day.before, day.motif, household)
  claim told.neighbor == first.neighbor
  claim repeats_a_deed(day, household) or told.deed == first.deed
  claim repeats_an_outcome(day, household) or told.outcome == first.outcome

  // A second telling is of this same day, and not of another motif or neighbor.
  spec plight = day.before.plight(household)
  claim told.deed == first.deed or memory.deed_again(plight, day.motif) == told.deed
  claim told.outcome == first.outcome
    or memory.outcome_again(plight, day.motif, first.neighbor) == told.outcome
}

// What a household remembers of the prologue is just what brought it to its first morning, with no
// neighbor's help.
pub proof fn the_prologue_leads_to_the_first_morning(opening: Opening, household: Household) {
  spec start = first_morning(opening).plight(household)
  claim match prologue.deeds_of(opening, household) {
    [] => first_morning(:mynah).plight(household) == start
    [(before, motif)] => next_morning(before, motif).plight(household) == start
      and first_telling(before, motif, household).neighbor is none
    else => false
  }

  claim opening != :mynah or prologue.deeds_of(opening, household).is_empty()
}
