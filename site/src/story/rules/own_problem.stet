// Each household reads a choice through its own current problem.
part of tale

// A tracing shows the deed, so that mustn't hint at the neighbors, or at how the day will end.
pub proof fn a_deed_gives_nothing_away(day: Day, other: Day, household: Household) {
  require day.motif == other.motif
  require day.before.plight(household) == other.before.plight(household)
  require repeats_a_deed(day, household) == repeats_a_deed(other, household)
  claim day.episode(household).deed == other.episode(household).deed
}
