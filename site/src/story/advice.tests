import ../helpers { design_of, every_design, winning_codes }

fn can_be_finished(code: Str, winners: [Text]) -> Bool {
  winners.any(happy => happy.starts_with(code))
}

expect advise(:mynah, design_of("gg")) == :cut(:wait)
expect advise(:mynah, design_of("ggwsss")) == :keep_only(3)
expect advise(:mynah, design_of("hh")) == :cut(:give)
expect advise(:week, design_of("hh")) == :keep_only(1)
expect advise(:train, design_of("")) == :cut(:give)
expect advise(:train, design_of("s")) == :keep_only(0)
expect advise(:train, design_of("hhgswh")) == :keep_only(0)

test "for every design, the advice leads on to a happy ending, or takes back as little as it can" {
  set_time_limit(120s)
  opening = each(Opening.all)
  winners = winning_codes(opening)
  for design in every_design(each(0..=6)) {
    code = design.code()
    match advise(opening, design) {
      :all_is_well => expect winners.has(code)
      :cut(motif) => expect can_be_finished("{code}{motif.letter}", winners)
      :keep_only(kept) => {
        expect can_be_finished(code.first_bytes(kept), winners)
        expect not can_be_finished(code.first_bytes(kept + 1), winners)
      }
    }
  }
}

expect too_late_for(:mynah, design_of("")) == []
expect too_late_for(:mynah, design_of("shg")) == [:gaos]
expect too_late_for(:order, design_of("swhw")) == [:shen, :duoduo]
expect too_late_for(:mynah, design_of("hhgsws")) == [:gaos, :xiaoman]
expect too_late_for(:mynah, design_of("hhgswh")) == []

// Each household has a way to end happily from here, but no way suits all four.
expect too_late_for(:mynah, design_of("ss")) == []
expect advise(:mynah, design_of("ss")) == :keep_only(1)

test "for every design, it's too late for just those whom no way of finishing it makes happy" {
  set_time_limit(120s)
  opening = each(Opening.all)
  var hopes = Set<(Text, Household)>()
  for finished in every_design(6) {
    ending = courtyard_now(opening, finished)
    for household in Household.all {
      if not ending.is_happy(household) { continue }
      for cuts in 0..=6 { hopes.add((finished.first(cuts).code(), household)) }
    }
  }

  for cuts in 0..=6 {
    for design in every_design(cuts) {
      expect too_late_for(opening, design)
        == Household.all.filter(household => not hopes.has((design.code(), household)))
    }
  }
}
