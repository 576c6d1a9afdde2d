// A phone's one screen, with a mouse and in Liberation Serif, the style sheet's last named font. A
// page test can't set another, so test/either_font.mjs measures the wider one, and does so by
// touch.
import test_tabs { BoundingBox, BrowserTab, css, open_tab, role, wait }
import ./helpers { cut, design_of, every_design, is_on_screen, is_within_width, open_list }
import ./paper/sheet
import ./story/advice { advise, too_late_for }
import ./story/attempt { Attempt }
import ./story/episode { Episode }
import ./story/household { Household }
import ./story/opening { Opening }
import ./story/tale

with test_tabs

const screen_width = 390
const screen_height = 800

fn open_on_phone(code: Str, opening: Opening = :mynah) -> BrowserTab {
  tab = open_tab("/{Attempt { opening, design: design_of(code) }.address()}")
  tab.resize(screen_width, screen_height)
  wait(3s)
  tab
}

// The title has room in this font, so it mustn't give way here as it may in test/either_font.mjs.
// `words` selects each household's latest words.
fn expect_one_screen_with_title(tab: BrowserTab, words: Str) {
  parts = [
    ("h1", 1),
    ("#opening, .date, .cuts, .second-thoughts", 4),
    (".paper", 1),
    (".scissors", 1),
    (".house h2", 4),
    (".house .mood", 4),
    (words, 4),
  ]
  var seen = List<BoundingBox>()
  for (selector, count) in parts {
    boxes = tab.bounding_boxes(css(selector))
    expect boxes.size == count
    for box in boxes {
      expect is_on_screen(box, screen_width, screen_height)
      expect not seen.any(other => other.overlaps(box))
      seen.push(box)
    }
  }
}

test "on a phone, each opening's fresh sheet shows all four problems" {
  set_time_limit(120s)
  tab = open_on_phone("", opening: each(Opening.all))
  expect_one_screen_with_title(tab, ".house .problem")
  expect_one_screen_with_title(tab, ".house .about")
}

test "on a phone, The Last Train's first tracing and cut are on the one screen" {
  tab = open_on_phone("", opening: :train)
  expect tab.texts(css("#opening")) == ["The Last Train"]
  tab.click("Give")
  wait(3s)
  expect_one_screen_with_title(tab, ".house .intention")
  tab.click("Cut and unfold")
  wait(3s)
  expect_one_screen_with_title(tab, ".house .episode")
  expect tab.texts(css(".mood")) == ["Wretched", "Wretched", "Hopeful", "Nearly there"]
}

test "on a phone, the list of openings is all in view" {
  tab = open_on_phone("")
  tab.store(:local, "album", `{"codes": ["hhgswh", "train:ssssss"]}`)
  open_list(tab)
  wait(1s)
  boxes = tab.bounding_boxes(css(".chooser .name, .chooser .result"))
  expect boxes.size == 8 and boxes.all(box => is_on_screen(box, screen_width, screen_height))
}

test "on a phone, a tracing shows all four deeds, and its cut all four outcomes" {
  tab = open_on_phone("hssh")
  tab.click("Give")
  wait(3s)
  expect_one_screen_with_title(tab, ".house .intention")
  expect tab.texts(css(".mood")) == ["Hopeful", "Troubled", "Wretched", "Wretched"]
  expect tab.texts(css(".scissors button"))
    == ["Speak up", "Wait", "Give", "Go home", "Cut and unfold"]

  tab.click("Cut and unfold")
  wait(3s)
  expect_one_screen_with_title(tab, ".house .episode")
  expect tab.texts(css(".mood")) == ["Nearly there", "Hopeful", "Hopeful", "Nearly there"]
  expect tab.texts(css(".house .spill")).size == 4
}

fn every_attempt(most_cuts: Int) -> List<Attempt> {
  var attempts = List<Attempt>()
  for cuts in 1..=most_cuts {
    for design in every_design(cuts) {
      for opening in Opening.all { attempts.push(Attempt { opening, design }) }
    }
  }

  attempts
}

fn latest_episodes(attempt: Attempt) -> List<Episode> {
  day = tale.days(attempt.opening, attempt.design).last() else panic("a cut has been made")
  Household.all.map(household => day.episode(household))
}

fn latest_deeds(attempt: Attempt) -> List<Text> { latest_episodes(attempt).map(told => told.deed) }

fn latest_lines(attempt: Attempt) -> List<Text> {
  latest_episodes(attempt).map(told => "{told.deed} {told.outcome}")
}

// A few of the attempts that have, between them, all the lines that any has. Those with the most
// lines that are new are taken first, to keep the list short.
fn few_that_cover(attempts: [Attempt], lines_of: fn(Attempt) -> List<Text>) -> List<Attempt> {
  candidates = attempts.map(attempt => (attempt, lines_of(attempt)))
  var chosen = List<Attempt>(), seen = Set<Text>()
  for least in reverse 1..=4 {
    for (attempt, lines) in candidates {
      if lines.count(line => not seen.has(line)) < least { continue }
      chosen.push(attempt)
      for line in lines { seen.add(line) }
    }
  }

  chosen
}

test "on a phone, every deed that can be traced is on the one screen" {
  set_time_limit(10m)
  tab = open_on_phone("")
  tab.set_reduced_motion(true)
  for attempt in few_that_cover(every_attempt(6), latest_deeds) {
    design = attempt.design
    made = design.cuts.size - 1
    tab.visit("/{Attempt { ..attempt, design: design.first(made) }.address()}")
    tab.click(design.cuts[made].meaning)
    expect_one_screen_with_title(tab, ".house .intention")
  }
}

test "on a phone, all that any of the first five cuts can tell is on the one screen" {
  set_time_limit(10m)
  tab = open_on_phone("")
  tab.set_reduced_motion(true)
  for attempt in few_that_cover(every_attempt(5), latest_lines) {
    tab.visit("/{attempt.address()}")
    expect_one_screen_with_title(tab, ".house .episode")
  }
}

// The hint is measured as a part of `.second-thoughts`, and the motifs as a part of `.scissors`.
test "on a phone, the longest hint shares the one screen, with or without a tracing" {
  set_time_limit(120s)
  tab = open_on_phone("swsss")
  tab.click("Hint")
  wait(3s)
  names = "Teacher Shen, the Gaos and Xiaoman"
  expect tab.texts(css(".second-thoughts .hint"))
    == ["It’s too late for {names}. Keep the first 3 cuts, and take back the rest."]
  expect_one_screen_with_title(tab, ".house .episode")

  for motif in ["Speak up", "Wait", "Give", "Go home"] {
    tab.click(motif)
    wait(3s)
    expect tab.is_visible(css(".hint"))
    expect_one_screen_with_title(tab, ".house .intention")
  }
}

// Two lost sheets have the same hint just when they have the same gist.
fn gist_of_hint(attempt: Attempt) -> Text {
  names = too_late_for(attempt.opening, attempt.design).map(household => "{household.name}")
  :keep_only(kept) = advise(attempt.opening, attempt.design) else panic("the sheet is lost")
  "{names.join(" ")} {kept}"
}

test "on a phone, each hint with three names fits, and so does each line that can show with one" {
  set_time_limit(10m)
  lost = every_attempt(5)
    .filter(attempt => too_late_for(attempt.opening, attempt.design).size == 3)
    .sorted_by(attempt => Int(attempt.opening))
  expect not lost.is_empty()

  tab = open_on_phone("")
  tab.set_reduced_motion(true)
  for attempt in few_that_cover(lost, it => latest_lines(it) + [gist_of_hint(it)]) {
    tab.visit("/{attempt.address()}")
    tab.click("Hint")
    expect tab.has_text(css(".second-thoughts .hint"), "too late")
    expect_one_screen_with_title(tab, ".house .episode")
  }
}

test "on a phone of any size, the paper stays big enough to see" {
  set_time_limit(120s)
  (width, height, least) =
    each((320, 568, 120.0), (screen_width, screen_height, 160.0), (430, 930, 160.0))
  tab = open_tab(each("/", "/?cuts=hsshg", "/?opening=train"))
  tab.resize(width, height)
  paper = tab.bounding_box(css(".paper"))
  expect paper.width >= least and paper.height >= least
}

test "on a phone, the pictures and problems lie further down, until the endings come" {
  tab = open_on_phone("hsshg")
  now = tale.courtyard_now(:mynah, design_of("hsshg"))
  expect tab.texts(css(".lower-windows h3")) == Household.all.map(household => "{household.title}")
  for i, household in Household.all {
    place = ".lower-windows > div:nth-of-type({i + 1})"
    situation = now.plight(household).situation()
    expect tab.texts(css("{place} p")) == ["{situation.problem}"]
    expect tab.attribute(css("{place} .picture"), "data-title") == "{situation.ending_title}"
    expect tab.attribute(css("{place} .layer:last-child"), "d") == sheet.wedge(design_of("hsshg"))
  }

  tab.resize(1366, 768)
  expect not tab.is_visible(css(".lower-windows"))
  tab.resize(screen_width, screen_height)
  cut(tab, "h")
  wait(3s)
  expect not tab.is_visible(css(".lower-windows"))
  expect tab.bounding_boxes(css(".house .picture")).size == 4
  expect tab.texts(css(".house .ending")).size == 4
}

test "where room is short, a fresh sheet introduces the households further down" {
  tab = open_tab("/")
  tab.resize(320, 568)
  wait(3s)
  expect not tab.is_visible(css(".house .about"))
  expect tab.texts(css(".lower-windows .about")) == Household.all.map(it => "{it.about}")
}

// Two style sheets each spell out the height at which a phone counts as short.
test "the title and the introductions give way below the same height" {
  (height, has_room) = each((911, false), (912, true))
  tab = open_tab("/")
  tab.resize(320, height)
  wait(3s)
  expect (tab.bounding_box(css("h1")).width > 1.0) == has_room
  expect tab.is_visible(css(".house .about")) == has_room
}

test "on a phone, the album shows all four of its tabs" {
  tab = open_on_phone("")
  boxes = tab.bounding_boxes(role(:tab))
  expect boxes.size == 4 and boxes.all(box => is_within_width(box, screen_width))
  expect not tab.overflows_horizontally(css("[role=tablist]"))
}
