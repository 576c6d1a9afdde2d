// The events that two households take part in. Both households ask the same question here, of
// the courtyard as it was before the cut, so they can't disagree about whether they met.
import ../paper/motif { Motif }
import ./courtyard { Courtyard }

// Duoduo shouts for the mynah's owner, and he would answer if he heard her.
pub fn shout_could_be_answered(before: Courtyard, motif: Motif) -> Bool {
  motif == :speak and before.duoduo == :willing and before.shen is :proud | :asking
}

// Duoduo gives the mynah up, and Teacher Shen gets it back.
pub fn mynah_returns(before: Courtyard, motif: Motif) -> Bool {
  if shout_could_be_answered(before, motif) { return before.gaos != :quarreling }
  match (motif, before.duoduo, before.shen) {
    (:give, :hiding | :willing, :asking) => true
    (:home, :willing, :away) => true
    else => false
  }
}

// Teacher Shen writes to Xiaoman's boss.
pub fn letter_is_written(before: Courtyard, motif: Motif) -> Bool {
  motif == :speak and before.shen == :reunited and before.xiaoman is :unpaid | :broke
}

// Teacher Shen teaches Duoduo to write a note to her father.
pub fn lesson_is_given(before: Courtyard, motif: Motif) -> Bool {
  motif == :wait and before.shen == :reunited and before.duoduo == :lonely
}

// Teacher Shen paints the Gaos a new sign.
pub fn sign_is_painted(before: Courtyard, motif: Motif) -> Bool {
  motif == :give and before.shen == :reunited and before.gaos == :empty
}

// The Gaos take Teacher Shen upstairs to supper.
pub fn supper_is_shared(before: Courtyard, motif: Motif) -> Bool {
  motif == :home and before.shen == :reunited and before.gaos == :weary
}

// Xiaoman delivers the Gaos' orders. She'll lend a hand while she has a job, but only asks for work
// once she has lost it.
pub fn orders_are_delivered(before: Courtyard, motif: Motif) -> Bool {
  match (motif, before.gaos, before.xiaoman) {
    (:give, :swamped, :unpaid | :broke) | (:speak, :swamped, :broke) => true
    else => false
  }
}

// At the station, Mrs. Gao trades her own ticket for one that takes Xiaoman home.
pub fn ticket_is_traded(before: Courtyard, motif: Motif) -> Bool {
  motif == :give and before.gaos == :apart and before.xiaoman == :stranded
}

// Duoduo takes the Gaos' orders round town on Baba's bus.
pub fn orders_ride_the_bus(before: Courtyard, motif: Motif) -> Bool {
  motif == :wait and before.duoduo == :riding and before.gaos == :swamped
}

// Duoduo gets Baba to find Xiaoman a seat on a train.
pub fn seat_is_found(before: Courtyard, motif: Motif) -> Bool {
  motif == :speak and before.duoduo == :riding and before.xiaoman == :paid
}
