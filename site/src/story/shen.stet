// Teacher Shen has lost the mynah that speaks in his late wife's voice. Getting it back isn't
// enough: he's only happy once a neighbor needs him, or takes him in.
import ../paper/motif { Motif }
import ./courtyard { Courtyard }
import ./duoduo
import ./gaos
import ./household { Household, Situation, Turn, alone, through }
import ./meetings
import ./xiaoman

pub type Trouble = proud | asking | mobbed | away | reunited | happy

pub fn Trouble.has_mynah(self) -> Bool { self is :reunited | :happy }

pub table situation(trouble: Trouble) -> Situation {
  :proud    => Situation {
    mood: :troubled,
    problem: "His mynah has flown, and he is too proud to ask the neighbors for help.",
    ending_title: "The Open Cage",
    ending: "He tells everyone that he prefers the quiet. He leaves the cage open all night.",
  }
  :asking   => Situation {
    mood: :hopeful,
    problem: "The whole lane knows about his mynah now. Will anyone hand it back?",
    ending_title: "Lost, One Mynah",
    ending: "Every other door wears red couplets. His wears a notice, beautifully written.",
  }
  :mobbed   => Situation {
    mood: :wretched,
    problem: "His room is full of the wrong birds, and a hungry crowd has come to stare.",
    ending_title: "The Wrong Birds",
    ending: "He sees in the year with nine pigeons and a duck. None of them asks after him.",
  }
  :away     => Situation {
    mood: :wretched,
    problem: "He is out at the old house where the mynah was raised, far from any neighbor.",
    ending_title: "The Old House",
    ending: "From her cold kitchen, the city’s fireworks look very small, and make no sound.",
  }
  :reunited => Situation {
    mood: :nearly,
    problem: "The mynah is back, but he still eats alone. Nobody has any use for his brush.",
    ending_title: "Have You Eaten?",
    ending: "“Have you eaten?” asks his wife’s voice. “Yes,” he lies, and is almost content.",
  }
  :happy    => Situation {
    mood: :happy,
    problem: "His door stands open, and neighbors keep finding reasons to come through it.",
    ending_title: "Ink on Every Door",
    ending: "His couplets hang on every door. “Have you eaten?” asks the bird. He has, twice.",
  }
}

// What he takes each motif to mean, which depends on his own trouble alone.
pub table deed(trouble: Trouble, motif: Motif) -> Literal {
  :proud            | :speak => "He swallows his pride, and announces the loss from his step."
  :proud            | :wait  => "He sits by the open cage, pretending to read."
  :proud            | :give  => "He pours a whole sack of millet along the windowsill."
  :proud or :asking | :home  => "He sets out for the old house, where he lived with his wife."
  :asking           | :speak => "He stands in the courtyard and calls the bird’s name."
  :asking           | :wait  => "He stays in, in case somebody knocks."
  :asking           | :give  => "He offers a handsome reward to anyone with a bird."
  :mobbed           | :speak => "He uses the voice that once silenced sixty schoolboys."
  :mobbed           | :wait  => "He sits very still, under an umbrella."
  :mobbed           | :give  => "Guests are guests, so he feeds them."
  :mobbed           | :home  => "He surrenders the room, and leaves for the old house."
  :away             | :speak => "He tells the empty kitchen how much he misses her."
  :away             | :wait  => "He keeps watch under the persimmon tree."
  :away             | :give  => "He sets out oranges before her photograph."
  :away             | :home  => "He packs up to go back to the lane."
  :reunited         | :speak => "He declares that he’ll write a stern letter for anyone wronged."
  :reunited         | :wait  => "He grinds some ink, and leaves the door ajar for a pupil."
  :reunited         | :give  => "He paints a fine sign, for any shop that lacks customers."
  :reunited         | :home  => "He walks home very slowly, past the Gaos’ door."
  :happy            | :speak => "He tells his visitors how he first met his wife."
  :happy            | :wait  => "He lays out forty couplets, and lets the ink dry."
  :happy            | :give  => "He gives away his second-best brush."
  :happy            | :home  => "He moves his wife’s photograph to face the courtyard."
}

pub fn turn(before: Courtyard, motif: Motif) -> Turn<Trouble> {
  claim if result.neighbor is none { result == by_himself(before.shen, motif) }
  claim never uses duoduo.turn
  claim never uses gaos.turn
  claim never uses xiaoman.turn

  with_neighbors(before, motif) else by_himself(before.shen, motif)
}

fn with_neighbors(before: Courtyard, motif: Motif) -> Turn<Trouble>? {
  if meetings.mynah_returns(before, motif) {
    through(:duoduo, :reunited, reunion(motif))
  } else if meetings.letter_is_written(before, motif) {
    through(:xiaoman, :happy, "Xiaoman knocks. He hasn’t enjoyed himself so much in years.")
  } else if meetings.lesson_is_given(before, motif) {
    through(:duoduo, :happy, "Duoduo’s nose comes round it. By dusk he is a teacher again.")
  } else if meetings.sign_is_painted(before, motif) {
    through(:gaos, :happy, "The Gaos hang it up, and now the whole lane wants his writing.")
  } else if meetings.supper_is_shared(before, motif) {
    through(:gaos, :happy, "They are just locking up, and they march him upstairs to supper.")
  } else if motif == :home and before.duoduo == :willing {
    through(:duoduo, :away, "A fresh black feather lies on the step. He is an hour too late.")
  } else {
    none
  }
}

table reunion(motif: Motif) -> Literal {
  :speak => "“Have you eaten?” replies the box in Duoduo’s arms."
  :give  => "Duoduo brings the right one, and won’t take a penny for it."
  else   => "The mynah, set free by Duoduo, drops onto his hat. They go together."
}

table by_himself(trouble: Trouble, motif: Motif) -> Turn<Trouble> {
  :proud            | :speak => alone(:asking, "Nobody laughs. He puts up notices too.")
  :proud            | :wait  => alone(:proud, "He never turns the page.")
  :proud            | :give  => alone(:mobbed, "Every pigeon in the district accepts.")
  :proud or :asking | :home  => alone(:away, "There is only snow in the persimmon tree.")
  :asking           | :speak => alone(:asking, "No answer reaches him.")
  :asking           | :wait  => alone(:asking, "Somebody does. It’s about the gas meter.")
  :asking           | :give  => alone(:mobbed, "He should have said which bird.")
  :mobbed           | :speak => alone(:asking, "The birds go. The crowd hears what he lost.")
  :mobbed           | :wait  => alone(:proud, "At last they go. He vows to tell nobody more.")
  :mobbed           | :give  => alone(:mobbed, "They send for their relatives.")
  :mobbed           | :home  => alone(:away, "The duck sees him to the bus stop.")
  :away             | :speak => alone(:away, "It’s well put. Nobody hears it.")
  :away             | :wait  => alone(:away, "A crow comes, and has nothing to say.")
  :away             | :give  => alone(:away, "He peels one for her, from habit.")
  :away             | :home  => alone(:asking, "“Just ask,” she would say. So he does.")
  :reunited         | :speak => alone(:reunited, "Nobody in earshot needs one badly enough.")
  :reunited         | :wait  => alone(:reunited, "No child is lonely enough to come.")
  :reunited         | :give  => alone(:reunited, "The Gaos have other things on their minds.")
  :reunited         | :home  => alone(:reunited, "They don’t happen to look out.")
  :happy            | :speak => alone(:happy, "The mynah corrects him twice.")
  :happy            | :wait  => alone(:happy, "The room is red from wall to wall.")
  :happy            | :give  => alone(:happy, "He is going to need the best one.")
  :happy            | :home  => alone(:happy, "“We live here now,” he explains.")
}

// A deed that he has done before. It has to suit each of its outcomes, however often it's told.
pub table deed_again(trouble: Trouble, motif: Motif) -> Literal? {
  :proud            | :speak => "His pride has grown back, so he swallows it again and tells the lane."
  :proud            | :wait  => "He is back beside the open cage, with the same book."
  :proud            | :give  => "Having learned nothing, he pours out another sack of millet."
  :proud or :asking | :home  => "He takes the long road to the old house again."
  :asking           | :speak => "He calls the bird’s name again, a little hoarser."
  :asking           | :wait  => "He stays in again, listening for a knock."
  :asking           | :give  => "He offers the reward again, to anyone with a bird."
  :mobbed           | :speak => "He clears his throat, and calls the class to order again."
  :mobbed           | :wait  => "He gets out the umbrella again. Use has not improved it."
  :mobbed           | :give  => "The guests are hungry again, so he serves another sitting."
  :mobbed           | :home  => "He gives up the room again, and retreats to the old house."
  :away             | :speak => "He thinks of something else to tell the empty kitchen."
  :away             | :wait  => "He takes up his post under the persimmon tree again."
  :away             | :give  => "He adds more oranges to the pile before her photograph."
  :away             | :home  => "He locks up the old house again, and turns toward the lane."
  :reunited         | :speak => "He reminds the lane that his offer of a stern letter stands."
  :reunited         | :wait  => "He grinds fresh ink, and opens the door a little wider."
  :reunited         | :give  => "He touches up his sign, and offers it round again."
  :reunited         | :home  => "He passes the Gaos’ door again, more slowly still."
  :happy            | :speak => "His visitors ask for the story of his wife again."
  :happy            | :wait  => "He lays out another batch of couplets to dry."
  :happy            | :give  => "With no more brushes to spare, he gives away couplets."
  :happy            | :home  => "He dusts his wife’s photograph, where it faces the courtyard."
}

// An outcome that he has had before, though perhaps of another deed.
pub table outcome_again(trouble: Trouble, motif: Motif, neighbor: Household?) -> Literal? {
  :proud            | :speak | none          => "Still nobody laughs. He puts up fresh notices."
  :proud            | :wait  | none          => "It is still the same page."
  :proud            | :give  | none          => "The pigeons remember the address."
  :proud or :asking | :home  | none          => "The persimmon tree has nothing for him but more snow."
  :asking           | :speak | none          => "As before, no answer finds its way back."
  :asking           | :wait  | none          => "It’s the gas man, who is becoming a regular."
  :asking           | :give  | none          => "He still hasn’t said which bird."
  :mobbed           | :speak | none          => "The birds file out. The crowd knows his story by heart."
  :mobbed           | :wait  | none          => "They leave in their own time. He renews his vow."
  :mobbed           | :give  | none          => "There is no end to the relatives."
  :mobbed           | :home  | none          => "The duck knows the way to the bus stop by now."
  :away             | :speak | none          => "It listens as well as ever."
  :away             | :wait  | none          => "The crow is back, with nothing to add."
  :away             | :give  | none          => "She hasn’t touched the last ones."
  :away             | :home  | none          => "He knows what she would say, and asks all over again."
  :reunited         | :speak | none          => "Still no takers. He is stern with the kettle instead."
  :reunited         | :wait  | none          => "Once again, only the draft comes in."
  :reunited         | :give  | none          => "The Gaos still have no use for it."
  :reunited         | :home  | none          => "They don’t look out today, either."
  :happy            | :speak | none          => "It grows with each telling. The mynah objects."
  :happy            | :wait  | none          => "The red creeps a little nearer to the street."
  :happy            | :give  | none          => "The best brush gets no rest."
  :happy            | :home  | none          => "She seems to be settling in."
  _                 | :home  | some(:duoduo) => "Another black feather lies on the step. Too late again."
  _                 | _      | _             => none
}
