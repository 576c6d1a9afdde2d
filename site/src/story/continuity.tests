// A household remembers only its trouble, and most troubles can be reached in several ways. So a
// line has to be true however the household got there.
import ../helpers { design_of }
import ../paper/design { Design }
import ./household { Household }
import ./tale

// All that the player reads about a design's days, in order.
fn prose(design: Design) -> Text {
  var lines = List<Text>()
  for day in tale.days(design) {
    for household in Household.all {
      episode = day.episode(household)
      lines.push("{episode.deed} {episode.outcome}")
    }

    for household in Household.all { lines.push(day.after.plight(household).situation().problem) }
  }

  lines.join(" ")
}

test "Xiaoman isn't out of work without having lost her round" {
  told = prose(design_of("ggg"))
  expect told.contains("No job") and told.contains("her old round")
}

test "Xiaoman doesn't chase wages that she has been paid" {
  (_, some(later)) = prose(design_of("sgsgs")).cut_text("Her boss pays") else panic("she's paid")
  expect not later.contains("wages")
}

test "Teacher Shen isn't told that nobody is owed anything, while Xiaoman still is" {
  told = prose(design_of("swss"))
  expect not told.contains("Her boss pays") and not told.contains("owed a thing")
}

test "Duoduo isn't told that no bird has been reported, after the notices have gone up" {
  (_, some(later)) = prose(design_of("shs")).cut_text("lane knows") else panic("he asks")
  expect not later.contains("reported")
}
