import ../helpers { design_of, every_design, happy_codes }

fn can_be_finished(code: Str) -> Bool { happy_codes.any(happy => happy.starts_with(code)) }

expect advise(design_of("gg")) == :cut(:wait)
expect advise(design_of("ggwsss")) == :keep_only(3)

test "for every design, the advice leads on to a happy ending, or takes back as little as it can" {
  set_time_limit(120s)
  for design in every_design(each(0..=6)) {
    code = design.code()
    match advise(design) {
      :all_is_well => expect happy_codes.has(code)
      :cut(motif) => expect can_be_finished("{code}{motif.letter}")
      :keep_only(kept) => {
        expect can_be_finished(code.first_bytes(kept))
        expect not can_be_finished(code.first_bytes(kept + 1))
      }
    }
  }
}
