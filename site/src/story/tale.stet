// How a design becomes four stories: each cut is one day, which all four households live at once.
import ../paper/design { Design }
import ../paper/motif { Motif }
import ./courtyard { Courtyard, Plight }
import ./duoduo
import ./episode { Episode, first_deed, first_telling }
import ./gaos
import ./household { Household }
import ./memory
import ./opening { Opening, first_morning }
import ./prologue
import ./shen
import ./xiaoman

// Each of these has one rule's proofs, and the spec functions that state it.
part rules/same_choices, rules/own_problem, rules/own_past
part rules/no_head_start, rules/colored_lines, rules/stories_agree

pub fn next_morning(before: Courtyard, motif: Motif) -> Courtyard {
  Courtyard {
    shen: shen.turn(before, motif).next,
    duoduo: duoduo.turn(before, motif).next,
    gaos: gaos.turn(before, motif).next,
    xiaoman: xiaoman.turn(before, motif).next,
  }
}

// `earlier` has how each earlier day began, and its motif. Only the words depend on that, or on the
// opening.
pub data Day {
  opening: Opening,
  motif: Motif,
  before: Courtyard,
  after: Courtyard,
  earlier: List<(Courtyard, Motif)> = [],
}

pub fn days(opening: Opening, design: Design) -> List<Day> {
  claim latest(opening, result) == courtyard_after(opening, design.cuts)
  claim result.map(day => day.motif) == design.cuts
  claim every day in result { is_fair(day) and day.opening == opening }
  claim every i in 0..result.size {
    result[i].before == if i == 0 { first_morning(opening) } else { result[i - 1].after }
  }

  claim every i in 0..result.size {
    result[i].earlier == result[..i].map(day => (day.before, day.motif))
  }

  claim every day in result { has_one_mynah(day.before) and has_one_mynah(day.after) }

  var told = List<Day>()
  for motif in design.cuts { told.push(next_day(opening, told, motif)) }

  told
}

pub fn next_day(opening: Opening, told: [Day], motif: Motif) -> Day {
  before = latest(opening, told)
  earlier = told.map(day => (day.before, day.motif))
  Day { opening, motif, before, after: next_morning(before, motif), earlier }
}

pub fn latest(opening: Opening, told: [Day]) -> Courtyard {
  claim result == if told.is_empty() { first_morning(opening) } else { told[told.size - 1].after }

  told.last()?.after else first_morning(opening)
}

pub fn courtyard_now(opening: Opening, design: Design) -> Courtyard {
  claim result == courtyard_after(opening, design.cuts)

  latest(opening, days(opening, design))
}

pub fn Day.episode(self, household: Household) -> Episode {
  today = first_telling(@before, @motif, household)
  memory.retell(today, @before.plight(household), @motif, @remembered_by(household))
}

// A household's past is its own part in the prologue, and then the earlier days.
fn Day.remembered_by(self, household: Household) -> List<Episode> {
  past = prologue.deeds_of(@opening, household) + @earlier
  past.map(((before, motif)) => first_telling(before, motif, household))
}
