// A colored line is a neighbor's doing. A line has the color of its episode's `neighbor`.
part of tale

pub proof fn no_line_has_its_own_households_color(day: Day) {
  require is_fair(day)
  claim every household: Household { day.episode(household).neighbor != household }
}

// A line that names no neighbor is the same on any other such day that the household starts in the
// same trouble, unless just one is a second telling. It may still come of a neighbor's not being
// there to help.
pub proof fn an_uncolored_line_is_the_households_own(day: Day, other: Day, household: Household) {
  require is_fair(day) and is_fair(other) and day.motif == other.motif
  require day.before.plight(household) == other.before.plight(household)
  require day.episode(household).neighbor is none and other.episode(household).neighbor is none
  claim if pasts_look_alike(day, other, household) {
    day.episode(household) == other.episode(household)
  }

  claim day.after.plight(household) == other.after.plight(household)
}
