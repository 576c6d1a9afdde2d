// Teacher Shen has lost the mynah that speaks in his late wife's voice. Getting it back isn't
// enough: he's only happy once a neighbor needs him, or takes him in.
import ./household { Situation }

pub type Trouble = proud | asking | mobbed | away | reunited | happy

pub fn Trouble.has_mynah(self) -> Bool { self is :reunited | :happy }

pub table situation(trouble: Trouble) -> Situation {
  :proud    => Situation {
    mood: :troubled,
    problem: "His mynah has flown, and with it his late wife’s voice. He is too proud to ask.",
    ending_title: "The Open Cage",
    ending: "He tells everyone that he prefers the quiet. He leaves the cage open all night.",
  }
  :asking   => Situation {
    mood: :hopeful,
    problem: "The whole lane knows about his mynah now. Will anyone hand it back?",
    ending_title: "Lost, One Mynah",
    ending: "Every other door wears red couplets. His wears a notice, beautifully written.",
  }
  :mobbed   => Situation {
    mood: :wretched,
    problem: "His room is full of the wrong birds, and a hungry crowd has come to stare.",
    ending_title: "The Wrong Birds",
    ending: "He sees in the year with nine pigeons and a duck. None of them asks after him.",
  }
  :away     => Situation {
    mood: :wretched,
    problem: "He is out at the old house where the mynah was raised, far from any neighbor.",
    ending_title: "The Old House",
    ending: "From her cold kitchen, the city’s fireworks look very small, and make no sound.",
  }
  :reunited => Situation {
    mood: :nearly,
    problem: "The mynah is back, but he still eats alone. Nobody has any use for his brush.",
    ending_title: "Have You Eaten?",
    ending: "“Have you eaten?” asks his wife’s voice. “Yes,” he lies, and is almost content.",
  }
  :happy    => Situation {
    mood: :happy,
    problem: "His door stands open, and neighbors keep finding reasons to come through it.",
    ending_title: "Ink on Every Door",
    ending: "His couplets hang on every door. “Have you eaten?” asks the bird. He has, twice.",
  }
}
