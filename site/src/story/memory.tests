import ../helpers { design_of, every_design }
import ./household { Household }
import ./opening { Opening }
import ./prologue
import ./tale { Day }

fn story_of(household: Household, code: Str, opening: Opening = :mynah) -> List<Episode> {
  tale.days(opening, design_of(code)).map(day => day.episode(household))
}

// Days are counted from 1.
fn days_that_say(phrase: Str, household: Household, code: Str) -> List<Int> {
  var found = List<Int>()
  for i, told in story_of(household, code) {
    if "{told.deed} {told.outcome}".contains(phrase) { found.push(i + 1) }
  }

  found
}

test "Xiaoman confesses once, and gets the fare each time that she rings" {
  told = story_of(:xiaoman, "hshshs")
  expect told[1].deed == "She rings Ma, and tells her the truth."
  expect told[1].outcome == "“I know, silly,” says Ma, and sends the fare."
  expect days_that_say("the truth", :xiaoman, "hshshs") == [2]
  expect days_that_say("I know", :xiaoman, "hshshs") == [2]
  expect days_that_say("fare", :xiaoman, "hshshs") == [2, 4, 6]
  expect told[4] != told[2]

  days = tale.days(:mynah, design_of("hshshs"))
  expect [3, 5].all(i => days[i].after.plight(:xiaoman).situation().mood == :hopeful)
  expect Household.all.map(it => tale.latest(:mynah, days).plight(it).situation().ending_title)
    == ["The Old House", "Whose Bird?", "Louder Than Firecrackers", "Sold Out"]
}

test "the scarf, the recipe and the brush each change hands once" {
  expect days_that_say("her own red scarf", :duoduo, "gggggg") == [2]
  expect days_that_say("recipe", :gaos, "hhhhhh") == [1]
  expect days_that_say("second-best brush", :shen, "sgsggg") == [4]
}

test "Teacher Shen's second trip to the old house is told afresh, though his trouble differs" {
  days = tale.days(:mynah, design_of("hhh"))
  expect days[0].before.shen == :proud and days[2].before.shen == :asking
  expect [0, 2].all(i => days[i].after.plight(:shen).situation().mood == :wretched)
  expect days_that_say("He sets out for the old house", :shen, "hhh") == [1]
  expect days_that_say("There is only snow", :shen, "hhh") == [1]
}

test "the Gaos remember getting the recipe in The Big Order's prologue" {
  told = story_of(:gaos, "hh", opening: :order)[1]
  expect told.deed == "They go back to his mother’s, with a batch made her way."
  expect told.outcome == "She corrects their pleating, and word spreads again."
}

test "Teacher Shen remembers setting out for the old house in A Bad Week's prologue" {
  expect story_of(:shen, "hh", opening: :week)[1].deed
    == "He takes the long road to the old house again."
}

test "in The Last Train, Teacher Shen can give up his room twice" {
  days = tale.days(:train, design_of("hwhwgh"))
  expect [0, 5].all(i => days[i].before.shen == :mobbed and days[i].after.shen == :away)
  (first, last) = (days[0].episode(:shen), days[5].episode(:shen))
  expect first.deed == "He surrenders the room, and leaves for the old house."
  expect last.deed != first.deed and last.outcome != first.outcome
}

// The words that a day would have if it were the first of a tale with no prologue.
fn without_a_past(day: Day, household: Household) -> Episode {
  Day { ..day, opening: :mynah, earlier: [] }.episode(household)
}

// Xiaoman has two ways to find out that her round is taken.
fn news_in(outcome: Str) -> Text {
  if outcome.contains("her old round") { "her old round" } else { outcome }
}

// The first tellings of the deed and the outcome that each prologue stands for, written out by
// hand.
fn had_in_the_prologue(opening: Opening, household: Household) -> List<Text> {
  match (opening, household) {
    (:order, :shen) => [
      "He swallows his pride, and announces the loss from his step.",
      "Nobody laughs. He puts up notices too.",
    ]
    (:week, :shen) => [
      "He sets out for the old house, where he lived with his wife.",
      "There is only snow in the persimmon tree.",
    ]
    (:train, :shen) => [
      "He pours a whole sack of millet along the windowsill.",
      "Every pigeon in the district accepts.",
    ]
    (:week | :train, :duoduo) => [
      "She’ll give the bird to whoever is asking, or else give it a name.",
      "Nobody is asking.",
    ]
    (:order, :gaos) => [
      "They spend the day at his mother’s, in the country.",
      "She parts with her recipe, and word spreads.",
    ]
    (:week, :gaos) => ["They finally say whose fault it is.", "They don’t agree."]
    (:train, :gaos) => [
      "Mrs. Gao announces that she is going home to her sister.",
      "To the horror of them both, he lets her.",
    ]
    (:order | :week, :xiaoman) => [
      "She asks her boss for her wages, in front of everyone.",
      "He fires her, in front of everyone.",
    ]
    (:train, :xiaoman) => [
      "She goes to the station anyway, with empty pockets.",
      "The gate is not moved by her story.",
    ]
    else => []
  }
}

test "in every tale, a deed or an outcome is told afresh just when the household has had it before" {
  set_time_limit(120s)
  (opening, household) = (each(Opening.all), each(Household.all))
  for design in every_design(6) {
    var had = Set.of(had_in_the_prologue(opening, household))
    for day in tale.days(opening, design) {
      (told, first) = (day.episode(household), without_a_past(day, household))
      expect (told.deed != first.deed) == had.has(first.deed)
      expect (told.outcome != first.outcome) == had.has(news_in(first.outcome))
      expect told.neighbor == first.neighbor
      had.add(first.deed)
      had.add(news_in(first.outcome))
    }
  }
}

// Each is something that can happen only once, by all the phrases that tell of it.
table once_only(household: Household) -> List<List<Text>> {
  :shen    => [["second-best brush"], ["moves his wife’s photograph"], ["paints a fine sign"]]
  :duoduo  => [["red scarf"], ["give it a name"], ["he’s homesick too"], ["a new baby"]]
  :gaos    => [["her recipe"], ["never tried before"], ["finally say"], ["ever so fine"]]
  :xiaoman => [
    ["the truth"],
    ["“I know, silly,”"],
    ["He fires her", "was fired"],
    ["Her boss pays", "a letter from Teacher Shen"],
    ["has her old round by now", "finds her old round taken"],
    ["riding gloves"],
    ["what she does for a living"],
    ["the second time"],
  ]
}

test "in no tale is something that can happen only once told twice, in any words" {
  set_time_limit(120s)
  (opening, household) = (each(Opening.all), each(Household.all))
  for design in every_design(6) {
    var lines = story_of(household, design.code(), opening: opening)
      .flat_map(told => [told.deed, told.outcome])
    if prologue.words(opening, household) is some(past) { lines.push(past) }
    for phrases in once_only(household) {
      expect lines.count(line => phrases.any(phrase => line.contains(phrase))) <= 1
    }
  }
}

test "each household has its words in every prologue, and The Lost Mynah has no prologue" {
  opening = each(Opening.all)
  expect Household.all.all(it => (prologue.words(opening, it) is none) == (opening == :mynah))
}
