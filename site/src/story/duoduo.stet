// Duoduo, who is eight, has found Teacher Shen's mynah. She has to give it up, and be lonelier for
// a while, before her father can see that she's lonely at all.
import ../paper/motif { Motif }
import ./courtyard { Courtyard }
import ./gaos
import ./household { Household, Situation, Turn, alone, through }
import ./meetings
import ./shen
import ./xiaoman

pub type Trouble = hiding | attached | willing | lonely | riding | happy

pub fn Trouble.has_mynah(self) -> Bool { self is :hiding | :attached | :willing }

pub table situation(trouble: Trouble) -> Situation {
  :hiding   => Situation {
    mood: :troubled,
    problem: "Baba works every night. For company, she is hiding a talking bird under her bed.",
    ending_title: "The Box Under the Bed",
    ending: "She whispers “Happy New Year” into a box, and it answers in a stranger’s voice.",
  }
  :attached => Situation {
    mood: :wretched,
    problem: "She calls the bird General Sesame, and won’t think about where he used to live.",
    ending_title: "General Sesame",
    ending: "The bird is hers for good. He sits facing the window, and has stopped talking.",
  }
  :willing  => Situation {
    mood: :hopeful,
    problem: "She is ready to give the bird back, if she finds his owner before her nerve goes.",
    ending_title: "Whose Bird?",
    ending: "At midnight she is still in the snow with a box, wondering which door to try.",
  }
  :lonely   => Situation {
    mood: :hopeful,
    problem: "She did the right thing, and now the room is silent. Baba has no idea.",
    ending_title: "A Very Good Girl",
    ending: "Everyone says what a good girl she is. She watches the gala with the sound up.",
  }
  :riding   => Situation {
    mood: :nearly,
    problem: "She rides Baba’s bus all over town at night. It’s company, but it isn’t home.",
    ending_title: "The Number Nine",
    ending: "The year turns between two stops. Baba sounds the horn, but she is fast asleep.",
  }
  :happy    => Situation {
    mood: :happy,
    problem: "Baba has New Year’s Eve off, so long as nobody asks him for a favor.",
    ending_title: "Baba’s Night Off",
    ending: "She watches the fireworks from the best seat in the city, holding on by its ears.",
  }
}

// What she takes each motif to mean, which depends on her own trouble alone.
pub table deed(trouble: Trouble, motif: Motif) -> Literal {
  :hiding   | :speak => "She wonders aloud if anyone in the lane is asking after a bird."
  :hiding   | :wait  => "She waits up for Baba, with the box on her knees."
  :hiding   | :give  => "She’ll give the bird to whoever is asking, or else give it a name."
  :hiding   | :home  => "She runs straight home, and bolts the door."
  :attached | :speak => "She tells the General that he is hers forever."
  :attached | :wait  => "She waits by the window for the General to learn some new words."
  :attached | :give  => "She gives the General her own red scarf."
  :attached | :home  => "She tells the General all about the village that she misses."
  :willing  | :speak => "She takes the box outside, and shouts, “Whose bird is this?”"
  :willing  | :wait  => "She decides to keep him for just one more day."
  :willing  | :give  => "She carries the box round, looking for a door with a notice."
  :willing  | :home  => "She opens the box, and lets the bird fly to his old home."
  :lonely   | :speak => "She tells Baba how long the nights are."
  :lonely   | :wait  => "She hangs about on Teacher Shen’s step, to hear the bird."
  :lonely   | :give  => "She takes her own supper to Baba at the bus stop."
  :lonely   | :home  => "She lets herself in, with the key that she wears on a string."
  :riding   | :speak => "She calls out the stops in her grandest voice."
  :riding   | :wait  => "She stays aboard for another loop, with empty seats all round."
  :riding   | :give  => "She hands out sweets to the passengers."
  :riding   | :home  => "At the last stop, she asks if they could both go home."
  :happy    | :speak => "She tells Baba everything that has happened since September."
  :happy    | :wait  => "She and Baba sit and watch the dough rise."
  :happy    | :give  => "Baba gives his night off to a driver with a new baby."
  :happy    | :home  => "She and Baba scrub their one room from top to bottom."
}

pub fn turn(before: Courtyard, motif: Motif) -> Turn<Trouble> {
  claim if result.neighbor is none { result == by_herself(before.duoduo, motif) }
  claim never uses gaos.turn
  claim never uses shen.turn
  claim never uses xiaoman.turn

  with_neighbors(before, motif) else by_herself(before.duoduo, motif)
}

fn with_neighbors(before: Courtyard, motif: Motif) -> Turn<Trouble>? {
  if meetings.mynah_returns(before, motif) {
    through(:shen, :lonely, parting(motif))
  } else if meetings.lesson_is_given(before, motif) {
    through(:shen, :happy, "He teaches her to write “Come home.” Baba finds it in his lunch.")
  } else if meetings.orders_ride_the_bus(before, motif) {
    through(:gaos, :riding, "She spots the Gaos, and fills every seat with dumplings.")
  } else if meetings.seat_is_found(before, motif) {
    through(:xiaoman, :riding, "Xiaoman gets on, and Baba is ordered to find her a train.")
  } else if motif == :speak and before.duoduo == :hiding and before.shen == :asking {
    through(:shen, :willing, "Someone reads her a notice. It’s the saddest thing she has heard.")
  } else if meetings.shout_could_be_answered(before, motif) and before.gaos == :quarreling {
    through(:gaos, :willing, "Nobody can hear her over the Gaos.")
  } else if motif == :wait and before.duoduo == :attached and before.gaos == :quarreling {
    through(:gaos, :willing, "He learns them from the Gaos. Baba says that he has to go.")
  } else {
    none
  }
}

table parting(motif: Motif) -> Literal {
  :speak => "“Mine,” says Teacher Shen, and has to sit down."
  :give  => "The notice is Teacher Shen’s. She doesn’t cry until she’s indoors."
  else   => "He finds Teacher Shen there, and doesn’t come back."
}

table by_herself(trouble: Trouble, motif: Motif) -> Turn<Trouble> {
  :hiding   | :speak => alone(:hiding, "Not as of this morning. Finders keepers.")
  :hiding   | :wait  => alone(:willing, "“Have you eaten?” it asks him. They have a talk.")
  :hiding   | :give  => alone(:attached, "Nobody is asking.")
  :hiding   | :home  => alone(:hiding, "The secret is safe for another day.")
  :attached | :speak => alone(:attached, "For once, he has no comment.")
  :attached | :wait  => alone(:attached, "The neighbors say nothing worth repeating.")
  :attached | :give  => alone(:attached, "He looks splendid, and miserable.")
  :attached | :home  => alone(:willing, "Halfway through, she sees that he’s homesick too.")
  :willing  | :speak => alone(:willing, "Whoever lost him is in no position to answer.")
  :willing  | :wait  => alone(:attached, "He falls asleep on her head. That settles it.")
  :willing  | :give  => alone(:willing, "She can’t find one, so she carries it back.")
  :willing  | :home  => alone(:willing, "Nobody is there yet. He is back by supper.")
  :lonely   | :speak => alone(:happy, "He is quiet for a bit. Then he rings the depot.")
  :lonely   | :wait  => alone(:lonely, "He has so many callers that he doesn’t see her.")
  :lonely   | :give  => alone(:riding, "“Hop on,” he says.")
  :lonely   | :home  => alone(:lonely, "Nobody asks if she has eaten.")
  :riding   | :speak => alone(:riding, "It isn’t what she meant to tell him.")
  :riding   | :wait  => alone(:riding, "The same shops go by.")
  :riding   | :give  => alone(:riding, "They are all on their way to somebody.")
  :riding   | :home  => alone(:happy, "Baba looks in the mirror, and swaps his shift.")
  :happy    | :speak => alone(:happy, "It takes until bedtime.")
  :happy    | :wait  => alone(:happy, "It’s the best thing that they have ever seen.")
  :happy    | :give  => alone(:riding, "It’s kind of him. She fetches her coat.")
  :happy    | :home  => alone(:happy, "It starts to look as if someone lives there.")
}

// A deed that she has done before. It has to suit each of its outcomes, however often it's told.
pub table deed_again(trouble: Trouble, motif: Motif) -> Literal? {
  :hiding   | :speak => "She checks again, very casually, if anyone is asking after a bird."
  :hiding   | :home  => "She races home again, and checks the bolt."
  :attached | :speak => "She reminds the General that he is hers forever."
  :attached | :wait  => "She sits the General by the window again, to listen for new words."
  :attached | :give  => "The General has her scarf already, so she gives him her breakfast."
  :attached | :home  => "She tells the General some more about her village."
  :willing  | :speak => "She takes the box outside again. “I said, whose bird is this?”"
  :willing  | :wait  => "She allows herself another last day with him."
  :willing  | :give  => "She makes another round of the doors, looking for a notice."
  :willing  | :home  => "She lets the bird out again. He knows the way to his old home."
  :lonely   | :wait  => "She is back on Teacher Shen’s step, to hear the bird."
  :lonely   | :home  => "She fishes out the key on its string again."
  :riding   | :speak => "She calls out the stops again. She has them by heart."
  :riding   | :wait  => "She rides round yet again, with her pick of the seats."
  :riding   | :give  => "She goes down the aisle with another bag of sweets."
  :riding   | :home  => "It’s the last stop again, and she has the same question."
  :happy    | :speak => "She tells Baba some more things that she left out."
  :happy    | :wait  => "She and Baba settle down before another bowl of dough."
  :happy    | :give  => "Another driver needs a favor, and Baba’s night off goes again."
  :happy    | :home  => "She and Baba go over their clean room again, just in case."
  _         | _      => none
}

// An outcome that she has had before, though perhaps of another deed.
pub table outcome_again(trouble: Trouble, motif: Motif, neighbor: Household?) -> Literal? {
  :hiding   | :speak | none           => "Not this morning, either. She tries to look sorry."
  :hiding   | :home  | none           => "The secret keeps, though it is getting noisier."
  :attached | :speak | none           => "He still declines to comment."
  :attached | :wait  | none           => "It’s another dull day for eavesdroppers."
  :attached | :wait  | some(:gaos)    => "The Gaos teach him worse ones. This time Baba means it."
  :attached | :give  | none           => "He eats it politely, and is no happier."
  :attached | :home  | none           => "He droops, and she remembers that he has a home too."
  :willing  | :speak | none           => "Once again, whoever lost him can’t answer."
  :willing  | :speak | some(:gaos)    => "The Gaos drown her out again."
  :willing  | :wait  | none           => "He tucks himself under her chin, and she is lost again."
  :willing  | :give  | none           => "No luck again. The box is getting heavy."
  :willing  | :home  | none           => "The house is empty again, so he is back by dark."
  :lonely   | :wait  | none           => "Once more, she is lost among the callers’ legs."
  :lonely   | :home  | none           => "The room is just as quiet as she left it."
  :riding   | :speak | none           => "It still isn’t what she meant to say."
  :riding   | :speak | some(:xiaoman) => "Xiaoman is back, and Baba is ordered to find another train."
  :riding   | :wait  | none           => "She could draw those shops with her eyes shut."
  :riding   | :give  | none           => "These passengers all have somebody waiting too."
  :riding   | :home  | none           => "Baba knows that look by now, and swaps another shift."
  :happy    | :speak | none           => "Bedtime comes and goes."
  :happy    | :wait  | none           => "They know how it ends, and watch anyway."
  :happy    | :give  | none           => "She already has her coat on."
  :happy    | :home  | none           => "It looks a little more like theirs each time."
  _         | _      | _              => none
}
