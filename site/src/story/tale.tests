import ../helpers { design_of, every_design, happy_codes }

test "a happy tale, followed by hand" {
  told = days(design_of("swgwgh"))
  expect told.map(day => day.after.shen) == [:asking, :asking, :reunited, :happy, :happy, :happy]
  expect told.map(day => day.after.duoduo) == [:hiding, :willing, :lonely, :happy, :riding, :happy]
  expect told.map(day => day.after.gaos) == [:quarreling, :swamped, :weary, :weary, :weary, :happy]
  expect told.map(day => day.after.xiaoman) == [:broke, :broke, :paid, :booked, :booked, :happy]
}

test "just nineteen designs make everyone happy" {
  happy = every_design(6).filter(design => latest(days(design)).is_all_happy())
  expect happy.map(design => design.code()) == happy_codes
}

test "all twenty-four endings can be reached" {
  var titles = Set<Text>()
  for design in every_design(6) {
    end = latest(days(design))
    for household in Household.all { titles.add(end.plight(household).situation().ending_title) }
  }

  expect titles.size == 24
}

test "in every happy tale, each household's story is touched by a neighbor's" {
  for code in happy_codes {
    told = days(design_of(code))
    for household in Household.all {
      expect told.any(day => day.episode(household).neighbor is not none)
    }
  }
}
