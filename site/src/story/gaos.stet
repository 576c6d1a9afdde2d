// The Gaos need customers, then another pair of hands, and at last the sense to shut the shop.
import ./household { Situation }

pub type Trouble = empty | quarreling | apart | swamped | weary | happy

pub table situation(trouble: Trouble) -> Situation {
  :empty      => Situation {
    mood: :troubled,
    problem: "The shop is empty and the rent is due. Each is one word from blaming the other.",
    ending_title: "Shop to Let",
    ending: "They eat the last of the stock themselves, and agree that it needed more ginger.",
  }
  :quarreling => Situation {
    mood: :wretched,
    problem: "They are quarreling so loudly that nobody in the courtyard can hear a thing.",
    ending_title: "Louder Than Firecrackers",
    ending: "No evil spirit comes near the lane this year. None would dare.",
  }
  :apart      => Situation {
    mood: :wretched,
    problem: "Mrs. Gao is at the station with a suitcase and a ticket that she doesn’t want.",
    ending_title: "One Chopstick",
    ending: "He rolls wrappers all night from habit. There is nobody there to fill them.",
  }
  :swamped    => Situation {
    mood: :hopeful,
    problem: "Three hundred orders, short tempers, and nobody with wheels to deliver them.",
    ending_title: "Three Hundred Orders",
    ending: "The best dumplings in the city go cold in towers, a mile from those who want them.",
  }
  :weary      => Situation {
    mood: :nearly,
    problem: "The rent is paid. They’re too tired to be civil, and haven’t been upstairs in days.",
    ending_title: "Asleep in the Flour",
    ending: "The shop is saved. They sleep through midnight at opposite ends of the counter.",
  }
  :happy      => Situation {
    mood: :happy,
    problem: "The shutters are down and the stove is cold. They had better not light it again.",
    ending_title: "A Table for Two",
    ending: "One dumpling hides a lucky coin. Each keeps sliding it into the other’s bowl.",
  }
}
