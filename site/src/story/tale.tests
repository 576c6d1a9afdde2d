import ../helpers { design_of, every_design, happy_codes }

test "a happy tale, followed by hand" {
  told = days(design_of("swgwgh"))
  expect told.map(day => day.after.shen) == [:asking, :asking, :reunited, :happy, :happy, :happy]
  expect told.map(day => day.after.duoduo) == [:hiding, :willing, :lonely, :happy, :riding, :happy]
  expect told.map(day => day.after.gaos) == [:quarreling, :swamped, :weary, :weary, :weary, :happy]
  expect told.map(day => day.after.xiaoman) == [:broke, :broke, :paid, :booked, :booked, :happy]
}

test "just nineteen designs make everyone happy" {
  happy = every_design(6).filter(design => latest(days(design)).is_all_happy())
  expect happy.map(design => design.code()) == happy_codes
}

test "all twenty-four endings can be reached" {
  var titles = Set<Text>()
  for design in every_design(6) {
    end = latest(days(design))
    for household in Household.all { titles.add(end.plight(household).situation().ending_title) }
  }

  expect titles.size == 24
}

test "in every happy tale, each household's story is touched by a neighbor's" {
  for code in happy_codes {
    told = days(design_of(code))
    for household in Household.all {
      expect told.any(day => day.episode(household).neighbor is not none)
    }
  }
}

test "Duoduo is heard if the Gaos' quarrel only starts with the same cut" {
  day = days(design_of("ws"))[1]
  expect day.before.gaos == :empty and day.after.gaos == :quarreling
  expect day.episode(:duoduo) == Episode {
    deed: "She takes the box outside, and shouts, “Whose bird is this?”",
    outcome: "“Mine,” says Teacher Shen, and has to sit down.",
    neighbor: :shen,
  }
}

// The courtyard with one household in each of its troubles, and the others as they are.
table varying(now: Courtyard, household: Household) -> List<Courtyard> {
  _ | :shen    => shen.Trouble.all.map(trouble => Courtyard { ..now, shen: trouble })
  _ | :duoduo  => duoduo.Trouble.all.map(trouble => Courtyard { ..now, duoduo: trouble })
  _ | :gaos    => gaos.Trouble.all.map(trouble => Courtyard { ..now, gaos: trouble })
  _ | :xiaoman => xiaoman.Trouble.all.map(trouble => Courtyard { ..now, xiaoman: trouble })
}

test "on every day of every tale, a neighbor who is named made a difference" {
  for design in every_design(each(1..=6)) {
    day = days(design)[design.cuts.size - 1]
    for household in Household.all {
      told = day.episode(household)
      neighbor = told.neighbor else continue
      expect varying(day.before, neighbor).any(before => {
        Day { ..day, before }.episode(household).outcome != told.outcome
      })
    }
  }
}
