// How a design becomes four stories: each cut is one day, which all four households live at once.
import ../paper/design { Design }
import ../paper/motif { Motif }
import ./courtyard { Courtyard, Plight }
import ./duoduo
import ./episode { Episode, first_deed, first_telling }
import ./gaos
import ./household { Household }
import ./memory
import ./opening { Opening, first_morning }
import ./prologue
import ./shen
import ./xiaoman

pub fn next_morning(before: Courtyard, motif: Motif) -> Courtyard {
  Courtyard {
    shen: shen.turn(before, motif).next,
    duoduo: duoduo.turn(before, motif).next,
    gaos: gaos.turn(before, motif).next,
    xiaoman: xiaoman.turn(before, motif).next,
  }
}

// `earlier` has how each earlier day began, and its motif. Only the words depend on that, or on the
// opening.
pub data Day {
  opening: Opening,
  motif: Motif,
  before: Courtyard,
  after: Courtyard,
  earlier: List<(Courtyard, Motif)> = [],
}

// Every household's turn was given the day's one motif, and the courtyard as it was before the cut.
spec fn is_fair(day: Day) -> Bool {
  day.after.shen == shen.turn(day.before, day.motif).next
    and day.after.duoduo == duoduo.turn(day.before, day.motif).next
    and day.after.gaos == gaos.turn(day.before, day.motif).next
    and day.after.xiaoman == xiaoman.turn(day.before, day.motif).next
}

pub spec fn courtyard_after(opening: Opening, cuts: [Motif]) -> Courtyard {
  motif = cuts.last() else return first_morning(opening)
  next_morning(courtyard_after(opening, cuts[..cuts.size - 1]), motif)
}

pub fn days(opening: Opening, design: Design) -> List<Day> {
  claim latest(opening, result) == courtyard_after(opening, design.cuts)
  claim result.map(day => day.motif) == design.cuts
  claim every day in result { is_fair(day) and day.opening == opening }
  claim every i in 0..result.size {
    result[i].before == if i == 0 { first_morning(opening) } else { result[i - 1].after }
  }

  claim every i in 0..result.size {
    result[i].earlier == result[..i].map(day => (day.before, day.motif))
  }

  claim every day in result { has_one_mynah(day.before) and has_one_mynah(day.after) }

  var told = List<Day>()
  for motif in design.cuts { told.push(next_day(opening, told, motif)) }

  told
}

pub fn next_day(opening: Opening, told: [Day], motif: Motif) -> Day {
  before = latest(opening, told)
  earlier = told.map(day => (day.before, day.motif))
  Day { opening, motif, before, after: next_morning(before, motif), earlier }
}

pub fn latest(opening: Opening, told: [Day]) -> Courtyard {
  claim result == if told.is_empty() { first_morning(opening) } else { told[told.size - 1].after }

  told.last()?.after else first_morning(opening)
}

pub fn courtyard_now(opening: Opening, design: Design) -> Courtyard {
  claim result == courtyard_after(opening, design.cuts)

  latest(opening, days(opening, design))
}

spec fn repeats_a_deed(day: Day, household: Household) -> Bool {
  today = first_deed(day.before, day.motif, household)
  any past in prologue.deeds_of(day.opening, household) + day.earlier {
    first_deed(past.0, past.1, household) == today
  }
}

spec fn repeats_an_outcome(day: Day, household: Household) -> Bool {
  today = first_telling(day.before, day.motif, household).outcome
  any past in prologue.deeds_of(day.opening, household) + day.earlier {
    memory.is_same_news(first_telling(past.0, past.1, household).outcome, today)
  }
}

spec fn pasts_look_alike(day: Day, other: Day, household: Household) -> Bool {
  repeats_a_deed(day, household) == repeats_a_deed(other, household)
    and repeats_an_outcome(day, household) == repeats_an_outcome(other, household)
}

pub fn Day.episode(self, household: Household) -> Episode {
  spec first = first_telling(@before, @motif, household)
  claim result.neighbor == first.neighbor
  claim repeats_a_deed(self, household) or result.deed == first.deed
  claim repeats_an_outcome(self, household) or result.outcome == first.outcome

  // A second telling is of this same day, and not of another motif or neighbor.
  spec plight = @before.plight(household)
  claim result.deed == first.deed or memory.deed_again(plight, @motif) == result.deed
  claim result.outcome == first.outcome
    or memory.outcome_again(plight, @motif, first.neighbor) == result.outcome

  today = first_telling(@before, @motif, household)
  memory.retell(today, @before.plight(household), @motif, @remembered_by(household))
}

// A household's past is its own part in the prologue, and then the earlier days.
fn Day.remembered_by(self, household: Household) -> List<Episode> {
  past = prologue.deeds_of(@opening, household) + @earlier
  past.map(((before, motif)) => first_telling(before, motif, household))
}

// What a household remembers of the prologue is just what brought it to its first morning, with no
// neighbor's help.
pub proof fn the_prologue_leads_to_the_first_morning(opening: Opening, household: Household) {
  spec start = first_morning(opening).plight(household)
  claim match prologue.deeds_of(opening, household) {
    [] => first_morning(:mynah).plight(household) == start
    [(before, motif)] => next_morning(before, motif).plight(household) == start
      and first_telling(before, motif, household).neighbor is none
    else => false
  }

  claim opening != :mynah or prologue.deeds_of(opening, household).is_empty()
}

// A tracing shows the deed, so that mustn't hint at the neighbors, or at how the day will end.
pub proof fn a_deed_gives_nothing_away(day: Day, other: Day, household: Household) {
  require day.motif == other.motif
  require day.before.plight(household) == other.before.plight(household)
  require repeats_a_deed(day, household) == repeats_a_deed(other, household)
  claim day.episode(household).deed == other.episode(household).deed
}

spec fn has_one_mynah(courtyard: Courtyard) -> Bool {
  courtyard.shen.has_mynah() != courtyard.duoduo.has_mynah()
}

// The two stories never lose the bird between them, or both have it.
pub proof fn there_is_always_one_mynah(before: Courtyard, motif: Motif) {
  claim every opening: Opening { has_one_mynah(first_morning(opening)) }
  claim if has_one_mynah(before) { has_one_mynah(next_morning(before, motif)) }
}

// The fare, the mynah and the deliveries never come of what a neighbor achieves in the same cut.
pub proof fn nobody_has_a_head_start(before: Courtyard, motif: Motif) {
  spec after = next_morning(before, motif)
  claim if before.xiaoman is :unpaid | :broke and after.xiaoman == :paid {
    before.gaos == :swamped or (motif == :speak and before.shen == :reunited)
  }

  claim if not before.shen.has_mynah() and after.shen.has_mynah() {
    before.duoduo == :willing or before.shen == :asking
  }

  claim if before.gaos == :swamped and after.gaos == :weary {
    before.xiaoman is :unpaid | :broke or before.duoduo == :riding
  }
}

// Whether the neighbor that a household's deed calls for is there for it. Most deeds call for none.
spec fn has_help(now: Courtyard, motif: Motif, household: Household) -> Bool {
  match (now.plight(household), motif) {
    (:shen(:proud | :asking), :speak) => now.duoduo == :willing and now.gaos != :quarreling
    (:shen(:asking), :give) => now.duoduo is :hiding | :willing
    (:shen(:away), :home) => now.duoduo == :willing
    (:shen(:reunited), :speak) | (:gaos(:swamped), :give) => now.xiaoman is :unpaid | :broke
    (:shen(:reunited), :wait) => now.duoduo == :lonely
    (:shen(:reunited), :give) => now.gaos == :empty
    (:shen(:reunited), :home) => now.gaos == :weary
    (:duoduo(:hiding), :speak | :give) | (:duoduo(:willing), :give) => now.shen == :asking
    (:duoduo(:willing), :speak) => now.gaos != :quarreling and now.shen is :proud | :asking
    (:duoduo(:willing), :home) => now.shen == :away
    (:duoduo(:attached), :wait) => now.gaos == :quarreling
    (:duoduo(:lonely), :wait) | (:xiaoman(:unpaid), :speak) => now.shen == :reunited
    (:gaos(:empty), :wait) => now.shen == :mobbed
    (:gaos(:apart), :give) => now.xiaoman == :stranded
    (:gaos(:swamped), :speak) => now.xiaoman == :broke
    (:gaos(:swamped), :wait) | (:xiaoman(:paid), :speak) => now.duoduo == :riding
    (:xiaoman(:broke), :speak) => now.shen == :reunited or now.gaos == :swamped
    (:xiaoman(:unpaid | :broke), :give) => now.gaos == :swamped
    (:xiaoman(:stranded), :give) => now.gaos == :apart
    else => false
  }
}

// `is_fair` would let one household's turn work out another's, and act on that. This doesn't: the
// neighbors change a result just by whether help was there before the cut.
pub proof fn no_turn_looks_ahead(day: Day, other: Day, household: Household) {
  require is_fair(day) and is_fair(other) and day.motif == other.motif
  require has_one_mynah(day.before) and has_one_mynah(other.before)
  require day.before.plight(household) == other.before.plight(household)
  claim (day.after.plight(household) == other.after.plight(household))
    == (has_help(day.before, day.motif, household) == has_help(other.before, day.motif, household))
}

// What else a household's words may tell of its neighbors, though it changes no result.
spec fn side_news(now: Courtyard, motif: Motif, household: Household) -> [Bool] {
  match (now.plight(household), motif) {
    (:shen(:proud | :asking | :mobbed), :home) => [now.duoduo == :willing]
    (:duoduo(:willing), :speak) => [now.gaos == :quarreling and now.shen is :proud | :asking]
    (:duoduo(:riding), :speak) => [now.xiaoman == :paid]
    (:duoduo(:riding), :wait) => [now.gaos == :swamped]
    (:gaos(:empty), :give) | (:gaos(:weary), :home) => [now.shen == :reunited]
    (:xiaoman(:broke), :speak) => [now.shen == :reunited, now.gaos == :swamped]
    else => []
  }
}

spec fn neighbors_look_alike(day: Day, other: Day, household: Household) -> Bool {
  has_help(day.before, day.motif, household) == has_help(other.before, day.motif, household)
    and side_news(day.before, day.motif, household) == side_news(other.before, day.motif, household)
}

// A result can be fair while its words tell of what a neighbor achieves with the same cut. So the
// words, too, change with just the facts that are listed here, which are all from before the cut.
pub proof fn no_words_look_ahead(day: Day, other: Day, household: Household) {
  require is_fair(day) and is_fair(other) and day.motif == other.motif
  require has_one_mynah(day.before) and has_one_mynah(other.before)
  require day.before.plight(household) == other.before.plight(household)

  spec first = first_telling(day.before, day.motif, household)
  claim (first == first_telling(other.before, other.motif, household))
    == neighbors_look_alike(day, other, household)
  claim if neighbors_look_alike(day, other, household) and pasts_look_alike(day, other, household) {
    day.episode(household) == other.episode(household)
  }
}

// What a household can notice without its neighbor taking part: Teacher Shen's notices and pigeons,
// the Gaos' quarrel, and the feather that the mynah drops when Duoduo lets him out.
spec fn is_noticed_from_afar(neighbor: Plight, motif: Motif) -> Bool {
  match (neighbor, motif) {
    (:shen(:asking), :speak) | (:shen(:mobbed), _) => true
    (:gaos(:quarreling), _) | (:duoduo(:willing), :home) => true
    else => false
  }
}

spec fn is_told_by_both(day: Day, household: Household) -> Bool {
  neighbor = day.episode(household).neighbor else return true
  named_back = day.episode(neighbor).neighbor

  // A line has one color, so on the day that Xiaoman gets both the letter and the orders, hers has
  // the Gaos'.
  named_back == household
    or (household == :shen and neighbor == :xiaoman and named_back == :gaos)
    or is_noticed_from_afar(day.before.plight(neighbor), day.motif)
}

// When something passes between two households, their windows don't tell different stories.
pub proof fn the_windows_agree(day: Day) {
  require is_fair(day)
  claim every household: Household { is_told_by_both(day, household) }
  claim if day.before.duoduo.has_mynah() and not day.after.duoduo.has_mynah() {
    day.episode(:duoduo).neighbor == :shen and day.episode(:shen).neighbor == :duoduo
  }

  claim (day.episode(:gaos).neighbor == :xiaoman) == (day.episode(:xiaoman).neighbor == :gaos)
  claim if day.episode(:shen).neighbor == :gaos { day.episode(:gaos).neighbor == :shen }
  claim every household: Household { day.episode(household).neighbor != household }
}

// A line that names no neighbor is the same on any other such day that the household starts in the
// same trouble, unless just one is a second telling. It may still come of a neighbor's not being
// there to help.
pub proof fn an_unmarked_line_is_the_households_own(day: Day, other: Day, household: Household) {
  require is_fair(day) and is_fair(other) and day.motif == other.motif
  require day.before.plight(household) == other.before.plight(household)
  require day.episode(household).neighbor is none and other.episode(household).neighbor is none
  claim if pasts_look_alike(day, other, household) {
    day.episode(household) == other.episode(household)
  }

  claim day.after.plight(household) == other.after.plight(household)
}
