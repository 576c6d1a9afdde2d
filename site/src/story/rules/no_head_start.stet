// Nobody gets a head start: each household meets its neighbors as they were before the cut.
// `no_turn_looks_ahead` proves that of the results, and `no_words_look_ahead` of the words. The
// facts that they allow are listed here on purpose, apart from the story's own in meetings.stet.
part of tale

// Whether the neighbor that a household's deed calls for is there for it. Most deeds call for none.
spec fn has_help(now: Courtyard, motif: Motif, household: Household) -> Bool {
  match (now.plight(household), motif) {
    (:shen(:proud | :asking), :speak) => now.duoduo == :willing and now.gaos != :quarreling
    (:shen(:asking), :give) => now.duoduo is :hiding | :willing
    (:shen(:away), :home) => now.duoduo == :willing
    (:shen(:reunited), :speak) | (:gaos(:swamped), :give) => now.xiaoman is :unpaid | :broke
    (:shen(:reunited), :wait) => now.duoduo == :lonely
    (:shen(:reunited), :give) => now.gaos == :empty
    (:shen(:reunited), :home) => now.gaos == :weary
    (:duoduo(:hiding), :speak | :give) | (:duoduo(:willing), :give) => now.shen == :asking
    (:duoduo(:willing), :speak) => now.gaos != :quarreling and now.shen is :proud | :asking
    (:duoduo(:willing), :home) => now.shen == :away
    (:duoduo(:attached), :wait) => now.gaos == :quarreling
    (:duoduo(:lonely), :wait) | (:xiaoman(:unpaid), :speak) => now.shen == :reunited
    (:gaos(:empty), :wait) => now.shen == :mobbed
    (:gaos(:apart), :give) => now.xiaoman == :stranded
    (:gaos(:swamped), :speak) => now.xiaoman == :broke
    (:gaos(:swamped), :wait) | (:xiaoman(:paid), :speak) => now.duoduo == :riding
    (:xiaoman(:broke), :speak) => now.shen == :reunited or now.gaos == :swamped
    (:xiaoman(:unpaid | :broke), :give) => now.gaos == :swamped
    (:xiaoman(:stranded), :give) => now.gaos == :apart
    else => false
  }
}

// `is_fair` would let one household's turn work out another's, and act on that. This doesn't: the
// neighbors change a result just by whether help was there before the cut.
pub proof fn no_turn_looks_ahead(day: Day, other: Day, household: Household) {
  require is_fair(day) and is_fair(other) and day.motif == other.motif
  require has_one_mynah(day.before) and has_one_mynah(other.before)
  require day.before.plight(household) == other.before.plight(household)
  claim (day.after.plight(household) == other.after.plight(household))
    == (has_help(day.before, day.motif, household) == has_help(other.before, day.motif, household))
}

// What else a household's words may tell of its neighbors, though it changes no result.
spec fn side_news(now: Courtyard, motif: Motif, household: Household) -> [Bool] {
  match (now.plight(household), motif) {
    (:shen(:proud | :asking | :mobbed), :home) => [now.duoduo == :willing]
    (:duoduo(:willing), :speak) => [now.gaos == :quarreling and now.shen is :proud | :asking]
    (:duoduo(:riding), :speak) => [now.xiaoman == :paid]
    (:duoduo(:riding), :wait) => [now.gaos == :swamped]
    (:gaos(:empty), :give) | (:gaos(:weary), :home) => [now.shen == :reunited]
    (:xiaoman(:broke), :speak) => [now.shen == :reunited, now.gaos == :swamped]
    else => []
  }
}

spec fn neighbors_look_alike(day: Day, other: Day, household: Household) -> Bool {
  has_help(day.before, day.motif, household) == has_help(other.before, day.motif, household)
    and side_news(day.before, day.motif, household) == side_news(other.before, day.motif, household)
}

// A result can be fair while its words tell of what a neighbor achieves with the same cut. So the
// words, too, change with just the facts that are listed here, which are all from before the cut.
pub proof fn no_words_look_ahead(day: Day, other: Day, household: Household) {
  require is_fair(day) and is_fair(other) and day.motif == other.motif
  require has_one_mynah(day.before) and has_one_mynah(other.before)
  require day.before.plight(household) == other.before.plight(household)

  spec first = first_telling(day.before, day.motif, household)
  claim (first == first_telling(other.before, other.motif, household))
    == neighbors_look_alike(day, other, household)
  claim if neighbors_look_alike(day, other, household) and pasts_look_alike(day, other, household) {
    day.episode(household) == other.episode(household)
  }
}

// Three examples of the rule, which don't rely on `has_help` being right. None of these events
// comes of what a neighbor achieves in the same cut.
pub proof fn the_fare_the_mynah_and_the_deliveries_need_earlier_help(
  before: Courtyard,
  motif: Motif,
) {
  spec after = next_morning(before, motif)
  claim if before.xiaoman is :unpaid | :broke and after.xiaoman == :paid {
    before.gaos == :swamped or (motif == :speak and before.shen == :reunited)
  }

  claim if not before.shen.has_mynah() and after.shen.has_mynah() {
    before.duoduo == :willing or before.shen == :asking
  }

  claim if before.gaos == :swamped and after.gaos == :weary {
    before.xiaoman is :unpaid | :broke or before.duoduo == :riding
  }
}
