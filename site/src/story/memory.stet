// A household remembers its past in its words alone. Nothing here is handed the courtyard, so a
// second telling knows no more of the neighbors than the first did.
import ../paper/motif { Motif }
import ./courtyard { Plight }
import ./duoduo
import ./episode { Episode }
import ./gaos
import ./household { Household }
import ./shen
import ./xiaoman

// `first` and `past` are one household's days, in the words of their first tellings. The deed is
// retold apart from the outcome, or a tracing would give away whether the day will end as before.
pub fn retell(first: Episode, plight: Plight, motif: Motif, past: [Episode]) -> Episode {
  var told = first
  if past.any(day => day.deed == first.deed) and deed_again(plight, motif) is some(deed) {
    told.deed = deed
  }

  if past.any(day => is_same_news(day.outcome, first.outcome))
      and outcome_again(plight, motif, first.neighbor) is some(outcome) {
    told.outcome = outcome
  }

  told
}

pub fn is_same_news(outcome: Literal, other: Literal) -> Bool {
  outcome == other or (xiaoman.tells_of_her_round(outcome) and xiaoman.tells_of_her_round(other))
}

// A line has no second telling if it can't come up twice in six days, as memory.tests checks.
pub fn deed_again(plight: Plight, motif: Motif) -> Literal? {
  match plight {
    :shen(trouble) => shen.deed_again(trouble, motif)
    :duoduo(trouble) => duoduo.deed_again(trouble, motif)
    :gaos(trouble) => gaos.deed_again(trouble, motif)
    :xiaoman(trouble) => xiaoman.deed_again(trouble, motif)
  }
}

pub fn outcome_again(plight: Plight, motif: Motif, neighbor: Household?) -> Literal? {
  match plight {
    :shen(trouble) => shen.outcome_again(trouble, motif, neighbor)
    :duoduo(trouble) => duoduo.outcome_again(trouble, motif, neighbor)
    :gaos(trouble) => gaos.outcome_again(trouble, motif, neighbor)
    :xiaoman(trouble) => xiaoman.outcome_again(trouble, motif, neighbor)
  }
}
