// A household remembers only which lines it has had, and most troubles can be reached in several
// ways. So a line has to be true however the household got there.
import ../helpers { design_of, every_design }
import ../paper/design { Design }
import ./household { Household }
import ./opening { Opening, first_morning }
import ./prologue
import ./tale

// All that the player reads about a design's days and what came before them, in order.
fn prose(design: Design, opening: Opening = :mynah) -> Text {
  var lines = List<Text>()
  for household in Household.all {
    if prologue.words(opening, household) is some(past) { lines.push(past) }
    lines.push(first_morning(opening).plight(household).situation().problem)
  }

  for day in tale.days(opening, design) {
    for household in Household.all {
      episode = day.episode(household)
      lines.push("{episode.deed} {episode.outcome}")
    }

    for household in Household.all { lines.push(day.after.plight(household).situation().problem) }
  }

  lines.join(" ")
}

test "Xiaoman isn't out of work without having lost her round" {
  told = prose(design_of("ggg"))
  expect told.contains("No job") and told.contains("her old round")
}

test "Xiaoman doesn't chase wages that she has been paid" {
  (_, some(later)) = prose(design_of("sgsgs")).cut_text("Her boss pays") else panic("she's paid")
  expect not later.contains("wages")
}

test "Teacher Shen isn't told that nobody is owed anything, while Xiaoman still is" {
  told = prose(design_of("swss"))
  expect not told.contains("Her boss pays") and not told.contains("owed a thing")
}

test "Duoduo isn't told that no bird has been reported, after the notices have gone up" {
  (_, some(later)) = prose(design_of("shs")).cut_text("lane knows") else panic("he asks")
  expect not later.contains("reported")
}

// Something that stays true once it has happened, with the phrases that tell of it, those that take
// it for granted, and those that only make sense before it.
data Fact { told_by: List<Text>, assumed_by: List<Text> = [], denied_by: List<Text> = [] }

const facts = [
  Fact {
    told_by: ["The whole lane knows"],
    assumed_by: ["reads her a notice", "The notice is"],
    denied_by: ["reported"],
  },
  Fact { told_by: ["General Sesame"], assumed_by: ["the General"], denied_by: ["The secret"] },
  Fact {
    told_by: ["The mynah is back"],
    assumed_by: ["to hear the bird", "The mynah corrects", "She did the right thing"],
    denied_by: ["has flown", "the box", "the General"],
  },
  Fact {
    told_by: ["He fires her", "was fired", "her old round"],
    assumed_by: ["No job", "old boss"],
    denied_by: ["her boss"],
  },
  Fact {
    told_by: ["Her boss pays", "a letter from Teacher Shen"],
    assumed_by: ["owed a thing"],
    denied_by: ["wages", "owes her"],
  },
]

test "no tale takes a fact for granted before telling it, or denies it afterward" {
  set_time_limit(120s)
  (opening, fact) = (each(Opening.all), each(facts))
  for design in every_design(6) {
    told = prose(design, opening: opening).into_bytes()
    at = fact.told_by.filter_map(phrase => told.find_bytes(phrase)).min() else told.size
    too_early = fact.assumed_by.filter(phrase => told[..at].contains(phrase))
    too_late = fact.denied_by.filter(phrase => told[at..].contains(phrase))
    expect too_early + too_late == []
  }
}
