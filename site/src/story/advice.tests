import ../helpers { design_of, every_design, winning_codes }

fn can_be_finished(code: Str, winners: [Text]) -> Bool {
  winners.any(happy => happy.starts_with(code))
}

expect advise(:mynah, design_of("gg")) == :cut(:wait)
expect advise(:mynah, design_of("ggwsss")) == :keep_only(3)
expect advise(:mynah, design_of("hh")) == :cut(:give)
expect advise(:week, design_of("hh")) == :keep_only(1)
expect advise(:train, design_of("")) == :cut(:give)
expect advise(:train, design_of("s")) == :keep_only(0)
expect advise(:train, design_of("hhgswh")) == :keep_only(0)

test "for every design, the advice leads on to a happy ending, or takes back as little as it can" {
  set_time_limit(120s)
  opening = each(Opening.all)
  winners = winning_codes(opening)
  for design in every_design(each(0..=6)) {
    code = design.code()
    match advise(opening, design) {
      :all_is_well => expect winners.has(code)
      :cut(motif) => expect can_be_finished("{code}{motif.letter}", winners)
      :keep_only(kept) => {
        expect can_be_finished(code.first_bytes(kept), winners)
        expect not can_be_finished(code.first_bytes(kept + 1), winners)
      }
    }
  }
}
