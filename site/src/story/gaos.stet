// The Gaos need customers, then another pair of hands, and at last the sense to shut the shop.
import ../paper/motif { Motif }
import ./courtyard { Courtyard }
import ./duoduo
import ./household { Household, Situation, Turn, alone, through }
import ./meetings
import ./shen
import ./xiaoman

pub type Trouble = empty | quarreling | apart | swamped | weary | happy

pub table situation(trouble: Trouble) -> Situation {
  :empty      => Situation {
    mood: :troubled,
    problem: "The shop is empty and the rent is due. Each is one word from blaming the other.",
    ending_title: "Shop to Let",
    ending: "They eat the last of the stock themselves, and agree that it needed more ginger.",
  }
  :quarreling => Situation {
    mood: :wretched,
    problem: "They are quarreling so loudly that nobody in the courtyard can hear a thing.",
    ending_title: "Louder Than Firecrackers",
    ending: "No evil spirit comes near the lane this year. None would dare.",
  }
  :apart      => Situation {
    mood: :wretched,
    problem: "Mrs. Gao is at the station with a suitcase and a ticket that she doesn’t want.",
    ending_title: "One Chopstick",
    ending: "He rolls wrappers all night from habit. There is nobody there to fill them.",
  }
  :swamped    => Situation {
    mood: :hopeful,
    problem: "Three hundred orders, short tempers, and nobody with wheels to deliver them.",
    ending_title: "Three Hundred Orders",
    ending: "The best dumplings in the city go cold in towers, a mile from those who want them.",
  }
  :weary      => Situation {
    mood: :nearly,
    problem: "The rent is paid. They’re too tired to be civil, and keep forgetting to close.",
    ending_title: "Asleep in the Flour",
    ending: "The shop is saved. They sleep through midnight at opposite ends of the counter.",
  }
  :happy      => Situation {
    mood: :happy,
    problem: "The shutters are down and the stove is cold. They had better not light it again.",
    ending_title: "A Table for Two",
    ending: "One dumpling hides a lucky coin. Each keeps sliding it into the other’s bowl.",
  }
}

// What they take each motif to mean, which depends on their own trouble alone.
pub table deed(trouble: Trouble, motif: Motif) -> Literal {
  :empty      | :speak => "They finally say whose fault it is."
  :empty      | :wait  => "They wait behind the counter, in case a crowd turns up."
  :empty      | :give  => "They give away the last of their dumplings in the street."
  :empty      | :home  => "They spend the day at his mother’s, in the country."
  :quarreling | :speak => "Each has one more thing to add."
  :quarreling | :wait  => "Each waits for an apology, and chops cabbage meanwhile."
  :quarreling | :give  => "He leaves a roasted sweet potato by her elbow."
  :quarreling | :home  => "Mrs. Gao announces that she is going home to her sister."
  :apart      | :speak => "He telephones, and says a word that he has never tried before."
  :apart      | :wait  => "Each waits for the other to ring."
  :apart      | :give  => "Mrs. Gao looks round the station for someone who needs a ticket."
  :apart      | :home  => "Mrs. Gao picks up her suitcase, and goes home."
  :swamped    | :speak => "They shout for a rider who is out of work."
  :swamped    | :wait  => "They stack the orders by the bus stop, and hope for a friendly face."
  :swamped    | :give  => "They offer half the takings to anyone who’ll lend a hand."
  :swamped    | :home  => "They leave the orders where they are, and go upstairs."
  :weary      | :speak => "They discuss which of them has worked harder."
  :weary      | :wait  => "They stay open, in case there’s one more customer."
  :weary      | :give  => "They wrap a free tray for every door in the lane."
  :weary      | :home  => "They pull down the shutters, and climb the stairs."
  :happy      | :speak => "He mentions that he would marry her again."
  :happy      | :wait  => "They sit, and wait for nothing at all."
  :happy      | :give  => "They light the stove, to make just a few for the neighbors."
  :happy      | :home  => "They stay upstairs, and let the telephone ring."
}

pub fn turn(before: Courtyard, motif: Motif) -> Turn<Trouble> {
  claim if result.neighbor is none { result == by_themselves(before.gaos, motif) }
  claim never uses duoduo.turn
  claim never uses shen.turn
  claim never uses xiaoman.turn

  with_neighbors(before, motif) else by_themselves(before.gaos, motif)
}

fn with_neighbors(before: Courtyard, motif: Motif) -> Turn<Trouble>? {
  if meetings.orders_are_delivered(before, motif) {
    through(:xiaoman, :weary, "Xiaoman brings her scooter, and all three hundred arrive hot.")
  } else if meetings.ticket_is_traded(before, motif) {
    through(:xiaoman, :swamped, "She finds Xiaoman. Word of it gets to the shop before she does.")
  } else if meetings.sign_is_painted(before, motif) {
    through(:shen, :swamped, "Under Teacher Shen’s new sign, a line forms round the corner.")
  } else if meetings.supper_is_shared(before, motif) {
    through(:shen, :happy, "Teacher Shen comes to supper, and reminds them what they have.")
  } else if motif == :wait and before.gaos == :empty and before.shen == :mobbed {
    through(:shen, :swamped, "One does. Staring at Teacher Shen’s pigeons is hungry work.")
  } else if meetings.orders_ride_the_bus(before, motif) {
    through(:duoduo, :weary, "It’s Duoduo’s. The dumplings tour the city, one box to a seat.")
  } else {
    none
  }
}

table by_themselves(trouble: Trouble, motif: Motif) -> Turn<Trouble> {
  :empty      | :speak => alone(:quarreling, "They don’t agree.")
  :empty      | :wait  => alone(:empty, "A man comes in to ask the way.")
  :empty      | :give  => alone(:swamped, "Everyone who tastes one orders forty.")
  :empty      | :home  => alone(:swamped, "She parts with her recipe, and word spreads.")
  :quarreling | :speak => alone(:quarreling, "By noon they have got back to the wedding.")
  :quarreling | :wait  => alone(:swamped, "No filling was ever so fine. Orders pour in.")
  :quarreling | :give  => alone(:empty, "She leaves him half. It’s a truce.")
  :quarreling | :home  => alone(:apart, "To the horror of them both, he lets her.")
  :apart      | :speak => alone(:empty, "She makes him say it twice, and comes back.")
  :apart      | :wait  => alone(:apart, "She lets another train go.")
  :apart      | :give  => alone(:apart, "She sees nobody that she knows.")
  :apart      | :home  => alone(:empty, "To her annoyance, that turns out to be the shop.")
  :swamped    | :speak => alone(:quarreling, "There’s none, so they shout at each other.")
  :swamped    | :wait  => alone(:swamped, "The buses are full of strangers.")
  :swamped    | :give  => alone(:swamped, "Nobody with a scooter comes by.")
  :swamped    | :home  => alone(:empty, "By morning, every one has been canceled.")
  :weary      | :speak => alone(:quarreling, "A steamer hits the window. There goes the rent.")
  :weary      | :wait  => alone(:weary, "There is always one more.")
  :weary      | :give  => alone(:weary, "They forget to keep any for themselves.")
  :weary      | :home  => alone(:happy, "He fills a basin for her feet, unasked.")
  :happy      | :speak => alone(:happy, "She says that she would think about it.")
  :happy      | :wait  => alone(:happy, "They find that they have a gift for it.")
  :happy      | :give  => alone(:weary, "Somebody sees the smoke, and forms a line.")
  :happy      | :home  => alone(:happy, "It’s rather a nice tune.")
}

// A deed that they have done before. It has to suit each of its outcomes, however often it's told.
pub table deed_again(trouble: Trouble, motif: Motif) -> Literal? {
  :empty      | :speak => "They reopen the question of whose fault it is."
  :empty      | :wait  => "They take their places at the counter again, in case a crowd turns up."
  :empty      | :give  => "They scrape together another batch, and give that away too."
  :empty      | :home  => "They go back to his mother’s, with a batch made her way."
  :quarreling | :speak => "Each has thought of yet another thing to add."
  :quarreling | :wait  => "Another silence sets in, and another cabbage pays for it."
  :quarreling | :give  => "He tries another sweet potato, since the last one worked."
  :quarreling | :home  => "Mrs. Gao is going to her sister again, and this time she means it."
  :apart      | :speak => "He telephones with that word again. It’s getting easier."
  :apart      | :wait  => "Each still thinks that it’s the other’s turn to ring."
  :apart      | :give  => "Mrs. Gao looks round again for someone who needs a ticket."
  :apart      | :home  => "Mrs. Gao picks up her suitcase again, and lets her feet decide."
  :swamped    | :speak => "They shout down the lane again for a rider who is out of work."
  :swamped    | :wait  => "They try the bus stop again, and hope for a friendly face."
  :swamped    | :give  => "Once more, they offer half the takings for a helping hand."
  :swamped    | :home  => "They turn their backs on the orders again, and go up to bed."
  :weary      | :speak => "They go back over which of them has worked harder."
  :weary      | :wait  => "They stay open late again, for positively the last customer."
  :weary      | :give  => "They send another round of free trays down the lane."
  :weary      | :home  => "They haul the shutters down again, and help each other upstairs."
  :happy      | :speak => "He asks if she has thought any more about marrying him again."
  :happy      | :wait  => "They go back to doing nothing, side by side."
  :happy      | :give  => "They know better by now, but light the stove for just a few more."
  :happy      | :home  => "They spend another day upstairs, while the telephone rings."
}

// An outcome that they have had before, though perhaps of another deed.
pub table outcome_again(trouble: Trouble, motif: Motif, neighbor: Household?) -> Literal? {
  :empty      | :speak | none           => "Neither has changed sides."
  :empty      | :wait  | none           => "Somebody else wants directions."
  :empty      | :give  | none           => "It works as it did before, and the orders flood back."
  :empty      | :home  | none           => "She corrects their pleating, and word spreads again."
  :quarreling | :speak | none           => "They go through the wedding again, guest by guest."
  :quarreling | :wait  | none           => "Temper is still their best ingredient. The orders return."
  :quarreling | :give  | none           => "She sees through it, and eats half. The truce is back on."
  :quarreling | :home  | none           => "He has learned nothing, and lets her go."
  :apart      | :speak | none           => "She comes back, remarking that his accent has improved."
  :apart      | :wait  | none           => "She is getting to know the timetable."
  :apart      | :give  | none           => "It’s another trainload of strangers."
  :apart      | :give  | some(:xiaoman) => "It’s Xiaoman again. The story brings the customers back."
  :apart      | :home  | none           => "They choose the shop, as they did before."
  :swamped    | :speak | none           => "None comes, so they go back to shouting at each other."
  :swamped    | :wait  | none           => "More buses come, with more strangers."
  :swamped    | :give  | none           => "It’s another day without a scooter in sight."
  :swamped    | :home  | none           => "This lot is canceled even faster."
  :swamped    | _      | some(:xiaoman) => "Xiaoman is back with her scooter, and no box goes cold."
  :weary      | :speak | none           => "Another steamer, another window, another month’s rent."
  :weary      | :wait  | none           => "There is another behind him."
  :weary      | :give  | none           => "Once again, theirs is the only door without one."
  :weary      | :home  | none           => "He has the basin ready before she sits down."
  :happy      | :speak | none           => "She is still thinking, with her head on his shoulder."
  :happy      | :wait  | none           => "They are getting better with practice."
  :happy      | :give  | none           => "The line is back before the water boils."
  :happy      | :home  | none           => "By now they can hum along."
  _           | _      | _              => none
}
