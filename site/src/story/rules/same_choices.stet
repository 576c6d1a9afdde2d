// Every household gets the same choices in the same order. The claims on `days` prove that, in the
// terms that are defined here.
part of tale

// Every household's turn was given the day's one motif, and the courtyard as it was before the cut.
spec fn is_fair(day: Day) -> Bool {
  day.after.shen == shen.turn(day.before, day.motif).next
    and day.after.duoduo == duoduo.turn(day.before, day.motif).next
    and day.after.gaos == gaos.turn(day.before, day.motif).next
    and day.after.xiaoman == xiaoman.turn(day.before, day.motif).next
}

pub spec fn courtyard_after(opening: Opening, cuts: [Motif]) -> Courtyard {
  motif = cuts.last() else return first_morning(opening)
  next_morning(courtyard_after(opening, cuts[..cuts.size - 1]), motif)
}
