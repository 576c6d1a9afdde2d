// How a design becomes four stories: each cut is one day, which all four households live at once.
import ../paper/design { Design }
import ../paper/motif { Motif }
import ./courtyard { Courtyard, opening }
import ./duoduo
import ./gaos
import ./household { Household, Turn }
import ./shen
import ./xiaoman

pub fn next_morning(before: Courtyard, motif: Motif) -> Courtyard {
  Courtyard {
    shen: shen.turn(before, motif).next,
    duoduo: duoduo.turn(before, motif).next,
    gaos: gaos.turn(before, motif).next,
    xiaoman: xiaoman.turn(before, motif).next,
  }
}

pub data Day { motif: Motif, before: Courtyard, after: Courtyard }

// Every household acted on the day's one motif, and on the courtyard as it was before the cut.
spec fn is_fair(day: Day) -> Bool {
  day.after.shen == shen.turn(day.before, day.motif).next
    and day.after.duoduo == duoduo.turn(day.before, day.motif).next
    and day.after.gaos == gaos.turn(day.before, day.motif).next
    and day.after.xiaoman == xiaoman.turn(day.before, day.motif).next
}

pub fn days(design: Design) -> List<Day> {
  claim result.map(day => day.motif) == design.cuts
  claim every day in result { is_fair(day) }
  claim every i in 0..result.size {
    result[i].before == if i == 0 { opening } else { result[i - 1].after }
  }

  var told = List<Day>()
  for motif in design.cuts {
    before = latest(told)
    told.push(Day { motif, before, after: next_morning(before, motif) })
  }

  told
}

pub fn latest(told: [Day]) -> Courtyard { told.last()?.after else opening }

pub fn deed(before: Courtyard, motif: Motif, household: Household) -> Literal {
  match household {
    :shen => shen.deed(before.shen, motif)
    :duoduo => duoduo.deed(before.duoduo, motif)
    :gaos => gaos.deed(before.gaos, motif)
    :xiaoman => xiaoman.deed(before.xiaoman, motif)
  }
}

// One household's part in a day.
pub data Episode { deed: Literal, outcome: Literal, neighbor: Household? }

pub fn Day.episode(self, household: Household) -> Episode {
  done = deed(@before, @motif, household)
  match household {
    :shen => episode_of(done, shen.turn(@before, @motif))
    :duoduo => episode_of(done, duoduo.turn(@before, @motif))
    :gaos => episode_of(done, gaos.turn(@before, @motif))
    :xiaoman => episode_of(done, xiaoman.turn(@before, @motif))
  }
}

fn episode_of<Trouble>(done: Literal, turn: Turn<Trouble>) -> Episode {
  Episode { deed: done, outcome: turn.outcome, neighbor: turn.neighbor }
}

spec fn has_one_mynah(courtyard: Courtyard) -> Bool {
  courtyard.shen.has_mynah() != courtyard.duoduo.has_mynah()
}

// The two stories never lose the bird between them, or both have it.
pub proof fn there_is_always_one_mynah(before: Courtyard, motif: Motif) {
  claim has_one_mynah(opening)
  claim if has_one_mynah(before) { has_one_mynah(next_morning(before, motif)) }
}

// Nobody gains from what a neighbor only achieves in the same cut.
pub proof fn nobody_has_a_head_start(before: Courtyard, motif: Motif) {
  spec after = next_morning(before, motif)
  claim if before.xiaoman is :unpaid | :broke and after.xiaoman == :paid {
    before.gaos == :swamped or (motif == :speak and before.shen == :reunited)
  }

  claim if not before.shen.has_mynah() and after.shen.has_mynah() {
    before.duoduo == :willing or before.shen == :asking
  }

  claim if before.gaos == :swamped and after.gaos == :weary {
    before.xiaoman is :unpaid | :broke or before.duoduo == :riding
  }
}
