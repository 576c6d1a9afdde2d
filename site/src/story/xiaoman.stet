// Xiaoman wants to go home from the very first night, but she needs the fare, and then a seat.
import ../paper/motif { Motif }
import ./courtyard { Courtyard }
import ./duoduo
import ./gaos
import ./household { Household, Situation, Turn, alone, through }
import ./meetings
import ./shen

pub type Trouble = unpaid | broke | stranded | paid | booked | happy

pub table situation(trouble: Trouble) -> Situation {
  :unpaid   => Situation {
    mood: :troubled,
    problem: "She has no fare home. Her boss owes her three months, and fires those who ask.",
    ending_title: "One More Parcel",
    ending: "She spends the night delivering other daughters’ presents to other mothers.",
  }
  :broke    => Situation {
    mood: :wretched,
    problem: "No job and no fare. All that she has is a scooter, and time on her hands.",
    ending_title: "Too Busy This Year",
    ending: "“I’m just too busy this year, Ma,” she says, over a cup of instant noodles.",
  }
  :stranded => Situation {
    mood: :wretched,
    problem: "She is stuck at the station without a coin, and is too ashamed to ring Ma.",
    ending_title: "Waiting Room Four",
    ending: "The last train leaves at nine. A cleaner mops round her feet, as gently as he can.",
  }
  :paid     => Situation {
    mood: :hopeful,
    problem: "She has the fare at last, but the trains are sold out. There is a waiting list.",
    ending_title: "Sold Out",
    ending: "Ma props the phone by an empty bowl, so that Xiaoman can see all the dishes.",
  }
  :booked   => Situation {
    mood: :nearly,
    problem: "She has a ticket home in her hand, and it won’t wait for her.",
    ending_title: "A Day Late",
    ending: "She’ll miss the dinner by six hundred miles. Ma puts a plate over her share.",
  }
  :happy    => Situation {
    mood: :happy,
    problem: "She is home in the hills, being told that she’s too thin.",
    ending_title: "The Lamp at the Gate",
    ending: "Ma never wanted a manager. She wanted one more pair of shoes by the door.",
  }
}

// What she takes each motif to mean, which depends on her own trouble alone.
pub table deed(trouble: Trouble, motif: Motif) -> Literal {
  :unpaid           | :speak => "She asks her boss for her wages, in front of everyone."
  :unpaid           | :wait  => "She waits, since her boss has said “tomorrow.”"
  :unpaid or :broke | :give  => "She offers her scooter to any neighbor with things to deliver."
  :unpaid or :broke | :home  => "She goes to the station anyway, with empty pockets."
  :broke            | :speak => "She asks round the lane for work, or for someone to take her side."
  :broke            | :wait  => "She waits for her old boss to feel ashamed."
  :stranded         | :speak => "She rings Ma, and tells her the truth."
  :stranded         | :wait  => "She waits on the bench, for some kind of miracle."
  :stranded         | :give  => "She gives up her seat to the next sad woman with a suitcase."
  :stranded         | :home  => "She walks back to her rented room, which will have to do."
  :paid             | :speak => "She asks every driver that she meets about a way home."
  :paid             | :wait  => "She joins the waiting list, and stares at her phone."
  :paid             | :give  => "She sends every coin to Ma, in a red envelope."
  :paid             | :home  => "She can’t wait, and buys a ticket from a man behind the station."
  :booked           | :speak => "She rings Ma to say that she’s coming."
  :booked           | :wait  => "She lingers, to see how things turn out for the neighbors."
  :booked           | :give  => "She spends her change on presents for the whole village."
  :booked           | :home  => "She runs for the train."
  :happy            | :speak => "She tells the aunts exactly what she does for a living."
  :happy            | :wait  => "She stays in bed until she is called three times."
  :happy            | :give  => "She gives Ma her warm riding gloves."
  :happy            | :home  => "She walks to the end of the village, just to come home again."
}

pub fn turn(before: Courtyard, motif: Motif) -> Turn<Trouble> {
  claim if result.neighbor is none { result == by_herself(before.xiaoman, motif) }
  claim never uses duoduo.turn
  claim never uses gaos.turn
  claim never uses shen.turn

  with_neighbors(before, motif) else by_herself(before.xiaoman, motif)
}

fn with_neighbors(before: Courtyard, motif: Motif) -> Turn<Trouble>? {
  if meetings.letter_is_written(before, motif) and meetings.orders_are_delivered(before, motif) {
    through(:gaos, :paid, "She gets both: the Gaos’ orders, and a letter from Teacher Shen.")
  } else if meetings.orders_are_delivered(before, motif) {
    through(:gaos, :paid, "She rides all day for the Gaos, who pay her on the spot.")
  } else if meetings.letter_is_written(before, motif) {
    through(:shen, :paid, "Teacher Shen’s letter is read out. Her boss pays by line three.")
  } else if meetings.ticket_is_traded(before, motif) {
    through(:gaos, :booked, "It’s Mrs. Gao, who trades in her own ticket for one to the hills.")
  } else if meetings.seat_is_found(before, motif) {
    through(:duoduo, :booked, "Duoduo makes Baba ring a friend on the railway, who finds a seat.")
  } else {
    none
  }
}

// Two outcomes break the same news, which she can only hear once.
const round_is_taken: Literal = "Someone else has her old round by now."
const round_is_found_taken: Literal = "It’s bliss, until she finds her old round taken."

pub fn tells_of_her_round(outcome: Literal) -> Bool {
  outcome == round_is_taken or outcome == round_is_found_taken
}

table by_herself(trouble: Trouble, motif: Motif) -> Turn<Trouble> {
  :unpaid           | :speak => alone(:broke, "He fires her, in front of everyone.")
  :unpaid           | :wait  => alone(:unpaid, "He keeps his word, and says it again.")
  :unpaid           | :give  => alone(:unpaid, "As of this morning, nobody has any.")
  :unpaid or :broke | :home  => alone(:stranded, "The gate is not moved by her story.")
  :broke            | :speak => alone(:broke, "They all have troubles of their own.")
  :broke            | :wait  => alone(:broke, "He has gone skiing.")
  :broke            | :give  => alone(:broke, "As of this morning, nobody has any.")
  :stranded         | :speak => alone(:paid, "“I know, silly,” says Ma, and sends the fare.")
  :stranded         | :wait  => alone(:stranded, "It is delayed.")
  :stranded         | :give  => alone(:stranded, "A stranger takes it, and falls asleep.")
  :stranded         | :home  => alone(:broke, round_is_taken)
  :paid             | :speak => alone(:paid, "None of them has a reason to help.")
  :paid             | :wait  => alone(:booked, "At four in the morning, it chimes.")
  :paid             | :give  => alone(:broke, round_is_found_taken)
  :paid             | :home  => alone(:stranded, "The ink comes off on her thumb.")
  :booked           | :speak => alone(:booked, "Ma hangs up, to go and catch a chicken.")
  :booked           | :wait  => alone(:paid, "Her seat leaves without her. She gets a refund.")
  :booked           | :give  => alone(:booked, "The suitcase shuts at the third try.")
  :booked           | :home  => alone(:happy, "At the far end, someone is holding a lamp.")
  :happy            | :speak => alone(:happy, "They all want a turn in the helmet.")
  :happy            | :wait  => alone(:happy, "Nothing has to be delivered.")
  :happy            | :give  => alone(:happy, "Ma wears them to dinner.")
  :happy            | :home  => alone(:happy, "It’s just as good the second time.")
}

// A deed that she has done before. It has to suit each of its outcomes, however often it's told.
pub table deed_again(trouble: Trouble, motif: Motif) -> Literal? {
  :unpaid           | :wait  => "It’s tomorrow, so she waits for her boss again."
  :unpaid or :broke | :give  => "She takes her scooter round again, asking for things to deliver."
  :unpaid or :broke | :home  => "She tries the station again, with pockets no fuller."
  :broke            | :speak => "She tries the lane again, for work or for someone to take her side."
  :broke            | :wait  => "She gives her old boss’s conscience another day."
  :stranded         | :speak => "She rings Ma again, who can hear the station behind her."
  :stranded         | :wait  => "She goes back to her bench, to wait for that miracle."
  :stranded         | :give  => "She gives up her seat again, to another sad woman with a suitcase."
  :stranded         | :home  => "She trudges back to her rented room again."
  :paid             | :speak => "She tries the drivers again, in case she missed one."
  :paid             | :wait  => "She rejoins the waiting list, at the bottom."
  :paid             | :give  => "She finds another red envelope, and sends Ma this fare too."
  :paid             | :home  => "She buys from another man behind the station. This one looks honest."
  :booked           | :speak => "She rings Ma again, to say that she’s still coming."
  :booked           | :wait  => "She lingers again, for just one more look at the lane."
  :booked           | :give  => "She thinks of someone she forgot, and finds one more present."
  :happy            | :speak => "The aunts want to hear about the scooter all over again."
  :happy            | :wait  => "She sleeps late again, and Ma lets her."
  :happy            | :give  => "Ma has the gloves already, so Xiaoman gives her a morning off."
  :happy            | :home  => "She takes another walk, for the sake of another homecoming."
  _                 | _      => none
}

// An outcome that she has had before, though perhaps of another deed.
pub table outcome_again(trouble: Trouble, motif: Motif, neighbor: Household?) -> Literal? {
  :unpaid           | :wait  | none          => "He points out that this is today."
  :unpaid or :broke | :give  | none          => "It’s another morning when nobody has any."
  :unpaid or :broke | :home  | none          => "The gate has heard it all before."
  :broke            | :speak | none          => "They are sorry, but they still have their own troubles."
  :broke            | :wait  | none          => "It is still on the slopes."
  :broke            | _      | some(:gaos)   => "The Gaos load her up again, and she earns another fare."
  :stranded         | :speak | none          => "“Not a word,” says Ma, and sends the fare once more."
  :stranded         | :wait  | none          => "It is further delayed."
  :stranded         | :give  | none          => "This one is a stranger too, and snores."
  :stranded         | :give  | some(:gaos)   => "Mrs. Gao sighs, and trades in this ticket too."
  :stranded         | :home  | none          => "Her old round is still somebody else’s."
  :paid             | :speak | none          => "They shake their heads as soon as they see her."
  :paid             | :speak | some(:duoduo) => "Duoduo has Baba ring his friend again, who finds one last seat."
  :paid             | :wait  | none          => "After another sleepless night, her phone chimes."
  :paid             | :give  | none          => "It’s bliss, until she remembers that she has no job."
  :paid             | :home  | none          => "The ink comes off his ticket too."
  :booked           | :speak | none          => "Ma adds another dish to the list."
  :booked           | :wait  | none          => "Another seat leaves. The clerk has her refund ready."
  :booked           | :give  | none          => "The suitcase takes more persuading each time."
  :happy            | :speak | none          => "There is a waiting list for the helmet."
  :happy            | :wait  | none          => "There is still nothing to deliver."
  :happy            | :give  | none          => "Ma spends it showing them round the village."
  :happy            | :home  | none          => "It shows no sign of wearing off."
  _                 | _      | _             => none
}
