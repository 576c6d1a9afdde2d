// Duoduo, who is eight, has found Teacher Shen's mynah. She has to give it up, and be lonelier for
// a while, before her father can see that she's lonely at all.
import ./household { Situation }

pub type Trouble = hiding | attached | willing | lonely | riding | happy

pub fn Trouble.has_mynah(self) -> Bool { self is :hiding | :attached | :willing }

pub table situation(trouble: Trouble) -> Situation {
  :hiding   => Situation {
    mood: :troubled,
    problem: "Baba works every night. For company, she is hiding a talking bird under her bed.",
    ending_title: "The Box Under the Bed",
    ending: "She whispers “Happy New Year” into a box, and it answers in a stranger’s voice.",
  }
  :attached => Situation {
    mood: :wretched,
    problem: "She calls the bird General Sesame, and won’t think about where he used to live.",
    ending_title: "General Sesame",
    ending: "The bird is hers for good. He sits facing the window, and has stopped talking.",
  }
  :willing  => Situation {
    mood: :hopeful,
    problem: "She is ready to give the bird back, if she finds his owner before her nerve goes.",
    ending_title: "Whose Bird?",
    ending: "At midnight she is still in the snow with a box, wondering which door to try.",
  }
  :lonely   => Situation {
    mood: :hopeful,
    problem: "She did the right thing, and now the room is silent. Baba has no idea.",
    ending_title: "A Very Good Girl",
    ending: "Everyone says what a good girl she is. She watches the gala with the sound up.",
  }
  :riding   => Situation {
    mood: :nearly,
    problem: "She rides Baba’s bus all over town at night. It’s company, but it isn’t home.",
    ending_title: "The Number Nine",
    ending: "The year turns between two stops. Baba sounds the horn, but she is fast asleep.",
  }
  :happy    => Situation {
    mood: :happy,
    problem: "Baba has New Year’s Eve off, so long as nobody asks him for a favor.",
    ending_title: "Baba’s Night Off",
    ending: "She watches the fireworks from the best seat in the city, holding on by its ears.",
  }
}
