import test_tabs { BoundingBox, BrowserTab, css, open_tab, role, wait }
import ./helpers { cut, design_of, every_design }
import ./paper/design { Design }
import ./paper/sheet
import ./story/household { Household }
import ./story/tale { Episode }

with test_tabs

const screen_width = 390
const screen_height = 800

fn open_on_phone(code: Str) -> BrowserTab {
  tab = open_tab("/?cuts={code}")
  tab.resize(screen_width, screen_height)
  wait(3s)
  tab
}

fn is_within_the_width(box: BoundingBox) -> Bool {
  box.x >= 0.0 and box.x + box.width <= F64(screen_width)
}

// `words` selects each household's latest words.
fn expect_one_screen(tab: BrowserTab, words: Str) {
  parts = [
    ("h1", 1),
    (".paper", 1),
    (".scissors", 1),
    (".house h2", 4),
    (".house .mood", 4),
    (words, 4),
  ]
  var seen = List<BoundingBox>()
  for (selector, count) in parts {
    boxes = tab.bounding_boxes(css(selector))
    expect boxes.size == count
    for box in boxes {
      expect is_within_the_width(box) and box.y >= 0.0 and box.y + box.height <= F64(screen_height)
      expect not seen.any(other => other.overlaps(box))
      seen.push(box)
    }
  }
}

test "on a phone, a fresh sheet shows all four problems" {
  expect_one_screen(open_on_phone(""), ".house .problem")
}

test "on a phone, a tracing shows all four deeds, and its cut all four outcomes" {
  tab = open_on_phone("hssh")
  tab.click("Give")
  wait(3s)
  expect_one_screen(tab, ".house .intention")
  expect tab.texts(css(".mood")) == ["Hopeful", "Troubled", "Wretched", "Wretched"]
  expect tab.texts(css(".scissors button"))
    == ["Speak up", "Wait", "Give", "Go home", "Cut and unfold"]

  tab.click("Cut and unfold")
  wait(3s)
  expect_one_screen(tab, ".house .episode")
  expect tab.texts(css(".mood")) == ["Nearly there", "Hopeful", "Hopeful", "Nearly there"]
  expect tab.texts(css(".house .spill")).size == 4
}

// A few designs whose last days have, between them, all the words of any day up to `last_day`.
// Those with the most that's new are taken first, to keep the list short.
fn designs_with_all(last_day: Int, words: fn(Episode) -> Text) -> List<Design> {
  var candidates = List<(Design, List<Text>)>()
  for cuts in 1..=last_day {
    for design in every_design(cuts) {
      day = tale.days(:mynah, design)[cuts - 1]
      candidates.push((design, Household.all.map(household => words(day.episode(household)))))
    }
  }

  var chosen = List<Design>(), seen = Set<Text>()
  for least in reverse 1..=4 {
    for (design, lines) in candidates {
      if lines.count(line => not seen.has(line)) < least { continue }
      chosen.push(design)
      for line in lines { seen.add(line) }
    }
  }

  chosen
}

test "on a phone, every deed that can be traced is on the one screen" {
  set_time_limit(10m)
  tab = open_on_phone("")
  tab.set_reduced_motion(true)
  for design in designs_with_all(6, told => told.deed) {
    made = design.cuts.size - 1
    tab.visit("/?cuts={design.first(made).code()}")
    tab.click(design.cuts[made].meaning)
    expect_one_screen(tab, ".house .intention")
  }
}

test "on a phone, all that any of the first five cuts can tell is on the one screen" {
  set_time_limit(10m)
  tab = open_on_phone("")
  tab.set_reduced_motion(true)
  for design in designs_with_all(5, told => "{told.deed} {told.outcome}") {
    tab.visit("/?cuts={design.code()}")
    expect_one_screen(tab, ".house .episode")
  }
}

test "on a phone of any size, the paper stays big enough to see" {
  (width, height) = each((320, 568), (screen_width, screen_height), (430, 930))
  tab = open_tab(each("/", "/?cuts=hsshg"))
  tab.resize(width, height)
  paper = tab.bounding_box(css(".paper"))
  expect paper.width >= 160.0 and paper.height >= 160.0
}

test "on a phone, the pictures and problems lie further down, until the endings come" {
  tab = open_on_phone("hsshg")
  now = tale.courtyard_now(:mynah, design_of("hsshg"))
  expect tab.texts(css(".lower-windows h3")) == Household.all.map(household => "{household.title}")
  for i, household in Household.all {
    place = ".lower-windows > div:nth-of-type({i + 1})"
    situation = now.plight(household).situation()
    expect tab.texts(css("{place} p")) == ["{situation.problem}"]
    expect tab.attribute(css("{place} .picture"), "data-title") == "{situation.ending_title}"
    expect tab.attribute(css("{place} .layer:last-child"), "d") == sheet.wedge(design_of("hsshg"))
  }

  tab.resize(1366, 768)
  expect not tab.is_visible(css(".lower-windows"))
  tab.resize(screen_width, screen_height)
  cut(tab, "h")
  wait(3s)
  expect not tab.is_visible(css(".lower-windows"))
  expect tab.bounding_boxes(css(".house .picture")).size == 4
  expect tab.texts(css(".house .ending")).size == 4
}

test "on a phone, the album shows all four of its tabs" {
  tab = open_on_phone("")
  boxes = tab.bounding_boxes(role(:tab))
  expect boxes.size == 4 and boxes.all(is_within_the_width)
  expect not tab.overflows_horizontally(css("[role=tablist]"))
}
