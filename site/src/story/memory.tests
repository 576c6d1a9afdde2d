import ../helpers { design_of }
import ./household { Household }
import ./tale { Episode }

fn story_of(household: Household, code: Str) -> List<Episode> {
  tale.days(design_of(code)).map(day => day.episode(household))
}

// Days are counted from 1.
fn days_that_say(phrase: Str, household: Household, code: Str) -> List<Int> {
  var found = List<Int>()
  for i, told in story_of(household, code) {
    if "{told.deed} {told.outcome}".contains(phrase) { found.push(i + 1) }
  }

  found
}

test "Xiaoman confesses once, and gets the fare each time that she rings" {
  told = story_of(:xiaoman, "hshshs")
  expect told[1].deed == "She rings Ma, and tells her the truth."
  expect told[1].outcome == "“I know, silly,” says Ma, and sends the fare."
  expect days_that_say("the truth", :xiaoman, "hshshs") == [2]
  expect days_that_say("I know", :xiaoman, "hshshs") == [2]
  expect days_that_say("fare", :xiaoman, "hshshs") == [2, 4, 6]
  expect told[4] != told[2]

  days = tale.days(design_of("hshshs"))
  expect [3, 5].all(i => days[i].after.plight(:xiaoman).situation().mood == :hopeful)
  expect Household.all.map(it => tale.latest(days).plight(it).situation().ending_title)
    == ["The Old House", "Whose Bird?", "Louder Than Firecrackers", "Sold Out"]
}

test "the scarf, the recipe and the brush each change hands once" {
  expect days_that_say("her own red scarf", :duoduo, "gggggg") == [2]
  expect days_that_say("recipe", :gaos, "hhhhhh") == [1]
  expect days_that_say("second-best brush", :shen, "sgsggg") == [4]
}

test "Teacher Shen's second trip to the old house is told afresh, though his trouble differs" {
  days = tale.days(design_of("hhh"))
  expect days[0].before.shen == :proud and days[2].before.shen == :asking
  expect [0, 2].all(i => days[i].after.plight(:shen).situation().mood == :wretched)
  expect days_that_say("He sets out for the old house", :shen, "hhh") == [1]
  expect days_that_say("There is only snow", :shen, "hhh") == [1]
}
