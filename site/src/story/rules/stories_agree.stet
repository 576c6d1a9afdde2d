// The four stories agree with each other.
part of tale

spec fn has_one_mynah(courtyard: Courtyard) -> Bool {
  courtyard.shen.has_mynah() != courtyard.duoduo.has_mynah()
}

// The two stories never lose the bird between them, or both have it.
pub proof fn there_is_always_one_mynah(before: Courtyard, motif: Motif) {
  claim every opening: Opening { has_one_mynah(first_morning(opening)) }
  claim if has_one_mynah(before) { has_one_mynah(next_morning(before, motif)) }
}

// What a household can notice without its neighbor taking part: Teacher Shen's notices and pigeons,
// the Gaos' quarrel, and the feather that the mynah drops when Duoduo lets him out.
spec fn is_noticed_from_afar(neighbor: Plight, motif: Motif) -> Bool {
  match (neighbor, motif) {
    (:shen(:asking), :speak) | (:shen(:mobbed), _) => true
    (:gaos(:quarreling), _) | (:duoduo(:willing), :home) => true
    else => false
  }
}

spec fn is_told_by_both(day: Day, household: Household) -> Bool {
  neighbor = day.episode(household).neighbor else return true
  named_back = day.episode(neighbor).neighbor

  // A line has one color, so on the day that Xiaoman gets both the letter and the orders, hers has
  // the Gaos'.
  named_back == household
    or (household == :shen and neighbor == :xiaoman and named_back == :gaos)
    or is_noticed_from_afar(day.before.plight(neighbor), day.motif)
}

// When something passes between two households, their windows don't tell different stories.
pub proof fn the_windows_agree(day: Day) {
  require is_fair(day)
  claim every household: Household { is_told_by_both(day, household) }
  claim if day.before.duoduo.has_mynah() and not day.after.duoduo.has_mynah() {
    day.episode(:duoduo).neighbor == :shen and day.episode(:shen).neighbor == :duoduo
  }

  claim (day.episode(:gaos).neighbor == :xiaoman) == (day.episode(:xiaoman).neighbor == :gaos)
  claim if day.episode(:shen).neighbor == :gaos { day.episode(:gaos).neighbor == :shen }
}
