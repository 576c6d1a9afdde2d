import codec
import sha256
import ../helpers { design_of, every_design, happy_codes, winning_codes }

test "a happy tale, followed by hand" {
  told = days(:mynah, design_of("swgwgh"))
  expect told.map(day => day.after.shen) == [:asking, :asking, :reunited, :happy, :happy, :happy]
  expect told.map(day => day.after.duoduo) == [:hiding, :willing, :lonely, :happy, :riding, :happy]
  expect told.map(day => day.after.gaos) == [:quarreling, :swamped, :weary, :weary, :weary, :happy]
  expect told.map(day => day.after.xiaoman) == [:broke, :broke, :paid, :booked, :booked, :happy]
}

test "just nineteen designs make everyone happy in The Lost Mynah" {
  expect winning_codes(:mynah) == happy_codes
}

test "114 designs win The Big Order, eight win A Bad Week, and one wins The Last Train" {
  gentle = winning_codes(:order)
  expect gentle.size == 114 and gentle.has("swghhw")
  expect winning_codes(:week)
    == ["wswhsw", "wgwhsw", "whhswh", "whhgwh", "hsgswh", "hsggwh", "hggwwh", "hghgwh"]
  expect winning_codes(:train) == ["ghhgwh"]
}

test "all twenty-four endings can be reached" {
  var titles = Set<Text>()
  for design in every_design(6) {
    end = courtyard_now(:mynah, design)
    for household in Household.all { titles.add(end.plight(household).situation().ending_title) }
  }

  expect titles.size == 24
}

// A record of the story as it was written, so that a slip off the winning paths is noticed too. If
// you change the story on purpose, record it again.
test "each ending has its mood, and its share of the 4,096 designs" {
  ends = every_design(6).map(design => courtyard_now(:mynah, design))
  var census = List<Text>()
  for household in Household.all {
    for plight in courtyard.plights_of(household) {
      count = ends.count(end => end.plight(household) == plight)
      census.push("{plight.situation().ending_title}: {plight.situation().mood.name}, {count}")
    }
  }

  expect census == [
    "The Open Cage: troubled, 70",
    "Lost, One Mynah: hopeful, 486",
    "The Wrong Birds: wretched, 145",
    "The Old House: wretched, 1331",
    "Have You Eaten?: nearly, 808",
    "Ink on Every Door: happy, 1256",
    "The Box Under the Bed: troubled, 21",
    "General Sesame: wretched, 1148",
    "Whose Bird?: hopeful, 863",
    "A Very Good Girl: hopeful, 452",
    "The Number Nine: nearly, 685",
    "Baba’s Night Off: happy, 927",
    "Shop to Let: troubled, 886",
    "Louder Than Firecrackers: wretched, 793",
    "One Chopstick: wretched, 273",
    "Three Hundred Orders: hopeful, 1244",
    "Asleep in the Flour: nearly, 588",
    "A Table for Two: happy, 312",
    "One More Parcel: troubled, 7",
    "Too Busy This Year: wretched, 1270",
    "Waiting Room Four: wretched, 1077",
    "Sold Out: hopeful, 888",
    "A Day Late: nearly, 580",
    "The Lamp at the Gate: happy, 274",
  ]
}

// This was recorded before there were other openings. If you reword a line on purpose, record it
// again.
test "every design of The Lost Mynah tells the tale that it always has, word for word" {
  set_time_limit(120s)
  var words = sha256.Sha256()
  for design in every_design(6) {
    for day in days(:mynah, design) {
      for household in Household.all {
        (told, now) = (day.episode(household), day.after.plight(household).situation())
        words.add("{told.deed}|{told.outcome}|{told.neighbor?.name else ""}|{now.mood.name}|")
        words.add("{now.problem}|{now.ending_title}|{now.ending}\n")
      }
    }
  }

  expect codec.hex(words.digest())
    == "2ea9f7d98baca48dd4bddc7e12446c087f3da2ce41c290aed6383ee14a7ad5f0"
}

test "in every happy tale, each household's story is touched by a neighbor's" {
  opening = each(Opening.all)
  for code in winning_codes(opening) {
    told = days(opening, design_of(code))
    for household in Household.all {
      expect told.any(day => day.episode(household).neighbor is not none)
    }
  }
}

test "Duoduo is heard if the Gaos' quarrel only starts with the same cut" {
  day = days(:mynah, design_of("ws"))[1]
  expect day.before.gaos == :empty and day.after.gaos == :quarreling
  expect day.episode(:duoduo) == Episode {
    deed: "She takes the box outside, and shouts, “Whose bird is this?”",
    outcome: "“Mine,” says Teacher Shen, and has to sit down.",
    neighbor: :shen,
  }
}

test "Duoduo doesn't meet the customers who only come to the Gaos with the same cut" {
  day = days(:mynah, design_of("hhg"))[2]
  expect day.before.gaos == :empty and day.after.gaos == :swamped
  expect day.episode(:duoduo).outcome
    == "The notice is Teacher Shen’s. She doesn’t cry until she’s indoors."
}

// The courtyard with one household in each of its troubles, and the others as they are.
table varying(now: Courtyard, household: Household) -> List<Courtyard> {
  _ | :shen    => shen.Trouble.all.map(trouble => Courtyard { ..now, shen: trouble })
  _ | :duoduo  => duoduo.Trouble.all.map(trouble => Courtyard { ..now, duoduo: trouble })
  _ | :gaos    => gaos.Trouble.all.map(trouble => Courtyard { ..now, gaos: trouble })
  _ | :xiaoman => xiaoman.Trouble.all.map(trouble => Courtyard { ..now, xiaoman: trouble })
}

test "on every day of every tale, a neighbor who is named made a difference to the words" {
  set_time_limit(120s)
  opening = each(Opening.all)
  for design in every_design(each(1..=6)) {
    day = days(opening, design)[design.cuts.size - 1]
    for household in Household.all {
      told = day.episode(household)
      neighbor = told.neighbor else continue
      expect varying(day.before, neighbor).any(before => {
        Day { ..day, before }.episode(household).outcome != told.outcome
      })
    }
  }
}

// A player reads such a line as a clue to what needs mending. A meeting, which both windows tell
// of, blames nobody.
test "on every day of every tale, a neighbor who is blamed for a wasted day really was in the way" {
  set_time_limit(120s)
  opening = each(Opening.all)
  for design in every_design(each(1..=6)) {
    day = days(opening, design)[design.cuts.size - 1]
    for household in Household.all {
      neighbor = day.episode(household).neighbor else continue
      stuck = day.before.plight(household)
      if day.after.plight(household) == stuck and day.episode(neighbor).neighbor != household {
        expect varying(day.before, neighbor)
          .any(before => next_morning(before, day.motif).plight(household) != stuck)
      }
    }
  }
}
