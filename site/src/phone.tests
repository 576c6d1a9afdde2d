import test_tabs { BoundingBox, BrowserTab, css, open_tab, role, wait }

with test_tabs

const screen_width = 390
const screen_height = 800

fn open_on_phone(code: Str) -> BrowserTab {
  tab = open_tab("/?cuts={code}")
  tab.resize(screen_width, screen_height)
  wait(3s)
  tab
}

fn is_within_the_width(box: BoundingBox) -> Bool {
  box.x >= 0.0 and box.x + box.width <= F64(screen_width)
}

// `words` selects each household's latest words.
fn expect_one_screen(tab: BrowserTab, words: Str) {
  parts = [
    ("h1", 1),
    (".paper", 1),
    (".scissors", 1),
    (".house h2", 4),
    (".house .mood", 4),
    (words, 4),
  ]
  var seen = List<BoundingBox>()
  for (selector, count) in parts {
    boxes = tab.bounding_boxes(css(selector))
    expect boxes.size == count
    for box in boxes {
      expect is_within_the_width(box) and box.y >= 0.0 and box.y + box.height <= F64(screen_height)
      expect not seen.any(other => other.overlaps(box))
      seen.push(box)
    }
  }
}

test "on a phone, a fresh sheet shows all four problems" {
  expect_one_screen(open_on_phone(""), ".house .problem")
}

test "on a phone, a tracing shows all four deeds, and its cut all four outcomes" {
  tab = open_on_phone("hssh")
  tab.click("Give")
  wait(3s)
  expect_one_screen(tab, ".house .intention")
  expect tab.texts(css(".mood")) == ["Hopeful", "Troubled", "Wretched", "Wretched"]
  expect tab.texts(css(".scissors button"))
    == ["Speak up", "Wait", "Give", "Go home", "Cut and unfold"]

  tab.click("Cut and unfold")
  wait(3s)
  expect_one_screen(tab, ".house .episode")
  expect tab.texts(css(".mood")) == ["Nearly there", "Hopeful", "Hopeful", "Nearly there"]
  expect tab.texts(css(".house .spill")).size == 4
}

test "on a phone, the album shows all four of its tabs" {
  tab = open_on_phone("")
  boxes = tab.bounding_boxes(role(:tab))
  expect boxes.size == 4 and boxes.all(is_within_the_width)
  expect not tab.overflows_horizontally(css("[role=tablist]"))
}
