import ../paper/design { Design }
import ./opening { Opening }

// A design, and the opening that it's cut in. The same cuts tell another tale in another opening,
// so whatever is earned or shown belongs to the two together.
pub data Attempt { opening: Opening, design: Design }

// Links that are already out there use these names, so they can't change.
spec fn opening_called(name: Str?) -> Opening? {
  match name {
    none => :mynah
    some("order") => :order
    some("week") => :week
    some("train") => :train
    else => none
  }
}

// `name` and `cuts` are the address's two parameters. Cuts that were meant for an unknown opening
// are dropped, since they would tell a tale that nobody cut.
pub fn Attempt.from_address(name: Str?, cuts: Str) -> Attempt {
  claim result.opening == (opening_called(name) else :mynah)
  claim if opening_called(name) is not none and Design.from_code(cuts) is some(design) {
    result.design == design
  } else {
    result.design.cuts.is_empty()
  }

  for opening in Opening.all {
    if opening.address == name {
      return Attempt { opening, design: Design.from_code(cuts) else Design() }
    }
  }

  Attempt { opening: :mynah, design: Design() }
}

pub proof fn an_address_reads_back(attempt: Attempt) {
  claim Attempt.from_address(attempt.opening.address, attempt.design.code()) == attempt
}

// Albums that are already out there have bare designs, which are The Lost Mynah's.
table prefix(opening: Opening) -> Str {
  :mynah => ""
  :order => "order:"
  :week  => "week:"
  :train => "train:"
}

// How the album spells it.
pub fn Attempt.code(self) -> Text {
  claim @opening != :mynah or result == @design.code()

  "{prefix(@opening)}{@design.code()}"
}

pub fn Attempt.from_code(code: Str) -> Attempt? {
  claim if result is some(found) { found.code() == code }
  claim every opening: Opening {
    if code.strip_prefix(prefix(opening)) is some(cuts) and Design.from_code(cuts) is some(design) {
      result == Attempt { opening, design }
    }
  }

  for opening in Opening.all {
    cuts = code.strip_prefix(prefix(opening)) else continue
    if Design.from_code(cuts) is some(design) { return Attempt { opening, design } }
  }

  none
}

// So no two attempts share a code, and none is read back in another opening.
pub proof fn an_attempts_code_reads_back(attempt: Attempt) {
  claim Attempt.from_code(attempt.code()) == attempt
}
