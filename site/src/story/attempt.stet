// An attempt, and the two ways in which it's written down: in an address, and in the album.
import ../paper/design { Design }
import ./opening { Opening }

// A design, and the opening that it's cut in. The same cuts tell another tale in another opening,
// so whatever is earned or shown belongs to the two together.
pub data Attempt { opening: Opening, design: Design }

// Links and albums that are already out there use these names, so they can't change.
spec fn opening_called(name: Str?) -> Opening? {
  match name {
    none => :mynah
    some("order") => :order
    some("week") => :week
    some("train") => :train
    else => none
  }
}

pub fn Attempt.address(self) -> Href {
  cuts = @design.code()
  if @opening.code is some(name) { "?opening={name}&cuts={cuts}" } else { "?cuts={cuts}" }
}

// `name` and `cuts` are the address's two parameters. Cuts that were meant for an unknown opening
// are dropped, since they would tell a tale that nobody cut.
pub fn Attempt.from_address(name: Str?, cuts: Str) -> Attempt {
  claim result.opening == (opening_called(name) else :mynah)
  claim if opening_called(name) is not none and Design.from_code(cuts) is some(design) {
    result.design == design
  } else {
    result.design.cuts.is_empty()
  }

  opening = Opening.from_code(name) else return Attempt { opening: :mynah, design: Design() }
  Attempt { opening, design: Design.from_code(cuts) else Design() }
}

pub proof fn an_address_reads_back(attempt: Attempt) {
  claim Attempt.from_address(attempt.opening.code, attempt.design.code()) == attempt
}

// How the album spells it, as in "week:whhswh". Albums from before there were openings have bare
// designs, which are The Lost Mynah's.
pub fn Attempt.code(self) -> Text {
  claim @opening != :mynah or result == @design.code()

  cuts = @design.code()
  if @opening.code is some(name) { "{name}:{cuts}" } else { cuts }
}

pub fn Attempt.from_code(code: Str) -> Attempt? {
  claim if result is some(found) { found.code() == code }
  claim every attempt: Attempt {
    if attempt.code() == code { result == attempt }
  }

  match code.cut(':') {
    (name, some(cuts)) => Attempt {
      opening: try Opening.from_code(name),
      design: try Design.from_code(cuts),
    }
    (cuts, none) => Attempt { opening: :mynah, design: try Design.from_code(cuts) }
  }
}

// So no two attempts share a code, and none is read back in another opening.
pub proof fn an_attempts_code_reads_back(attempt: Attempt) {
  claim Attempt.from_code(attempt.code()) == attempt
}
