import ../helpers { design_of, every_design }
import ./household { Household }
import ./tale { Day, Episode }

fn story_of(household: Household, code: Str) -> List<Episode> {
  tale.days(:mynah, design_of(code)).map(day => day.episode(household))
}

// Days are counted from 1.
fn days_that_say(phrase: Str, household: Household, code: Str) -> List<Int> {
  var found = List<Int>()
  for i, told in story_of(household, code) {
    if "{told.deed} {told.outcome}".contains(phrase) { found.push(i + 1) }
  }

  found
}

test "Xiaoman confesses once, and gets the fare each time that she rings" {
  told = story_of(:xiaoman, "hshshs")
  expect told[1].deed == "She rings Ma, and tells her the truth."
  expect told[1].outcome == "“I know, silly,” says Ma, and sends the fare."
  expect days_that_say("the truth", :xiaoman, "hshshs") == [2]
  expect days_that_say("I know", :xiaoman, "hshshs") == [2]
  expect days_that_say("fare", :xiaoman, "hshshs") == [2, 4, 6]
  expect told[4] != told[2]

  days = tale.days(:mynah, design_of("hshshs"))
  expect [3, 5].all(i => days[i].after.plight(:xiaoman).situation().mood == :hopeful)
  expect Household.all.map(it => tale.latest(:mynah, days).plight(it).situation().ending_title)
    == ["The Old House", "Whose Bird?", "Louder Than Firecrackers", "Sold Out"]
}

test "the scarf, the recipe and the brush each change hands once" {
  expect days_that_say("her own red scarf", :duoduo, "gggggg") == [2]
  expect days_that_say("recipe", :gaos, "hhhhhh") == [1]
  expect days_that_say("second-best brush", :shen, "sgsggg") == [4]
}

test "Teacher Shen's second trip to the old house is told afresh, though his trouble differs" {
  days = tale.days(:mynah, design_of("hhh"))
  expect days[0].before.shen == :proud and days[2].before.shen == :asking
  expect [0, 2].all(i => days[i].after.plight(:shen).situation().mood == :wretched)
  expect days_that_say("He sets out for the old house", :shen, "hhh") == [1]
  expect days_that_say("There is only snow", :shen, "hhh") == [1]
}

// The words that a day would have if it were the first of its tale.
fn without_a_past(day: Day, household: Household) -> Episode {
  Day { motif: day.motif, before: day.before, after: day.after }.episode(household)
}

// Xiaoman has two ways to find out that her round is taken.
fn news_in(outcome: Str) -> Text {
  if outcome.contains("her old round") { "her old round" } else { outcome }
}

test "in every tale, a deed or an outcome is told afresh just when the household has had it before" {
  set_time_limit(120s)
  household = each(Household.all)
  for design in every_design(6) {
    var deeds = Set<Text>(), news = Set<Text>()
    for day in tale.days(:mynah, design) {
      (told, first) = (day.episode(household), without_a_past(day, household))
      expect (told.deed != first.deed) == deeds.has(first.deed)
      expect (told.outcome != first.outcome) == news.has(news_in(first.outcome))
      expect told.neighbor == first.neighbor
      deeds.add(first.deed)
      news.add(news_in(first.outcome))
    }
  }
}

// Each is something that can happen only once, by all the phrases that tell of it.
table once_only(household: Household) -> List<List<Text>> {
  :shen    => [["second-best brush"], ["moves his wife’s photograph"], ["paints a fine sign"]]
  :duoduo  => [["red scarf"], ["give it a name"], ["he’s homesick too"], ["a new baby"]]
  :gaos    => [["her recipe"], ["never tried before"], ["finally say"], ["ever so fine"]]
  :xiaoman => [
    ["the truth"],
    ["“I know, silly,”"],
    ["He fires her"],
    ["Her boss pays", "a letter from Teacher Shen"],
    ["has her old round by now", "finds her old round taken"],
    ["riding gloves"],
    ["what she does for a living"],
    ["the second time"],
  ]
}

test "in no tale is something that can happen only once told twice, in any words" {
  set_time_limit(120s)
  household = each(Household.all)
  for design in every_design(6) {
    lines = story_of(household, design.code()).flat_map(told => [told.deed, told.outcome])
    for phrases in once_only(household) {
      expect lines.count(line => phrases.any(phrase => line.contains(phrase))) <= 1
    }
  }
}
