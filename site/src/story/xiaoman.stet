// Xiaoman wants to go home from the very first night, but she needs the fare, and then a seat.
import ./household { Situation }

pub type Trouble = unpaid | broke | stranded | paid | booked | happy

pub table situation(trouble: Trouble) -> Situation {
  :unpaid   => Situation {
    mood: :troubled,
    problem: "She has no fare home. Her boss owes her three months, and fires those who ask.",
    ending_title: "One More Parcel",
    ending: "She spends the night delivering other daughters’ presents to other mothers.",
  }
  :broke    => Situation {
    mood: :wretched,
    problem: "No job and no fare. All that she has is a scooter, and time on her hands.",
    ending_title: "Too Busy This Year",
    ending: "“They can’t spare me at the office, Ma,” she says, over a cup of instant noodles.",
  }
  :stranded => Situation {
    mood: :wretched,
    problem: "She is stuck at the station without a coin. Ma still thinks that she’s a manager.",
    ending_title: "Waiting Room Four",
    ending: "The last train leaves at nine. A cleaner mops round her feet, as gently as he can.",
  }
  :paid     => Situation {
    mood: :hopeful,
    problem: "She has the fare at last, but the trains are sold out. There is a waiting list.",
    ending_title: "Sold Out",
    ending: "Ma props the phone by an empty bowl, so that Xiaoman can see all the dishes.",
  }
  :booked   => Situation {
    mood: :nearly,
    problem: "She has a ticket home in her hand, and it won’t wait for her.",
    ending_title: "A Day Late",
    ending: "She’ll miss the dinner by six hundred miles. Ma puts a plate over her share.",
  }
  :happy    => Situation {
    mood: :happy,
    problem: "She is home in the hills, being told that she’s too thin.",
    ending_title: "The Lamp at the Gate",
    ending: "Ma never wanted a manager. She wanted one more pair of shoes by the door.",
  }
}
