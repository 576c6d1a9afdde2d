import ./motif { Motif }

pub const cut_count = 6

// The motifs that have been cut, in order. This is all that the player decides. The paper and the
// four stories are both worked out from it, so they can't disagree.
pub type Design { pub readonly cuts: List<Motif> }
  claim @cuts.size <= 6

pub fn Design.new() -> Design {
  claim result.cuts.is_empty()

  Design { cuts: [] }
}

pub fn Design.cuts_left(self) -> Int { cut_count - @cuts.size }

pub fn Design.is_finished(self) -> Bool {
  claim result == (@cuts.size == 6)

  @cuts_left() == 0
}

// A finished design has no room for another cut, and stays as it is.
pub fn Design.with_cut(take self, motif: Motif) -> Design {
  claim result.cuts == if @cuts.size < 6 { @cuts + [motif] } else { @cuts }

  if @is_finished() { return self }
  Design { cuts: @cuts + [motif] }
}

// The design as it was after its first `count` cuts.
pub fn Design.first(self, count: Int) -> Design {
  require 0 <= count <= @cuts.size
  claim result.cuts == @cuts[..count]

  Design { cuts: @cuts[..count] }
}

// Links and albums that are already out there use these letters, so they can't change.
spec fn spelled(cuts: [Motif]) -> [u8] { cuts.map(motif => letter_for(motif)) }

spec fn letter_for(motif: Motif) -> u8 {
  match motif {
    :speak => 's'
    :wait => 'w'
    :give => 'g'
    :home => 'h'
  }
}

pub fn Design.code(self) -> Text {
  claim result.bytes == spelled(@cuts)

  var code = ""
  for motif in @cuts { code.push_char(motif.letter) }

  code
}

// A damaged code is refused whole, since skipping a letter would show a design that nobody cut.
pub fn Design.from_code(code: Str) -> Design? {
  claim if result is some(found) { spelled(found.cuts) == code.bytes }
  claim (result is not none)
    == (code.size <= 6 and every byte in code.bytes { byte is 's' | 'w' | 'g' | 'h' })

  var design = Design()
  for letter in code.chars {
    if design.is_finished() { return none }
    design = design.with_cut(try Motif.all.first_where(motif => motif.letter == letter))
  }

  design
}

pub proof fn a_code_reads_back(design: Design) { claim Design.from_code(design.code()) == design }
