// The moment after the last cut, when a second tap mustn't cost the player the sheet.
import random
import test_tabs { BoundingBox, BrowserTab, css, open_tab, role, wait }
import ../helpers { cut, cut_button, open_by_touch }

with test_tabs

// A point of the screen, which stays where it is if the page scrolls.
data Spot { x: F64, y: F64 }

fn middle_of(box: BoundingBox) -> Spot {
  Spot { x: box.x + box.width / 2.0, y: box.y + box.height / 2.0 }
}

fn touch(tab: BrowserTab, spot: Spot) {
  page = tab.bounding_box(css("html"))
  tab.finger_down(css("html"), spot.x - page.x, spot.y - page.y)
}

fn tap_at(tab: BrowserTab, spot: Spot) {
  touch(tab, spot)
  tab.finger_up()
}

fn click_at(tab: BrowserTab, spot: Spot) {
  page = tab.bounding_box(css("html"))
  tab.point_at(css("html"), spot.x - page.x, spot.y - page.y)
  tab.pointer_down()
  tab.pointer_up()
}

test "a second tap on the last cut leaves the win on the table" {
  set_time_limit(120s)
  (width, height, from_left, pause, is_still) = each(
    (375, 635, 187.5, 600ms, false),
    (375, 635, 187.5, 1s, false),
    (375, 635, 95.0, 600ms, false),
    (390, 664, 195.0, 600ms, false),
    (375, 667, 187.5, 600ms, false),
    (375, 635, 187.5, 600ms, true),
  )
  tab = open_by_touch("/?cuts=hhgsw", width, height)
  tab.set_reduced_motion(is_still)
  tab.tap("Go home")
  spot = Spot { x: from_left, y: middle_of(cut_button(tab)).y }
  tap_at(tab, spot)
  wait(pause)
  tap_at(tab, spot)
  expect tab.address() == "/?cuts=hhgswh"
  expect tab.texts(css("#verdict")) == ["Four happy windows"]
}

test "a second tap leaves a lost sheet too, and Fresh sheet works two seconds after the cut" {
  tab = open_by_touch("/?cuts=sssss", 360, 640)
  tab.tap("Go home")
  spot = middle_of(cut_button(tab))
  tap_at(tab, spot)
  wait(600ms)
  tap_at(tab, spot)
  expect tab.address() == "/?cuts=sssssh"
  expect tab.texts(css("#verdict")) == ["No happy windows"]

  wait(1400ms)
  tap_at(tab, middle_of(tab.bounding_box("Fresh sheet")))
  expect tab.address() == "/?cuts="
}

// Fifteen spots, which reach to a pixel from each edge.
fn spots_all_over(box: BoundingBox) -> List<Spot> {
  List.filled_by(15, i => Spot {
    x: box.x + 1.0 + (box.width - 2.0) * F64(i % 5) / 4.0,
    y: box.y + 1.0 + (box.height - 2.0) * F64(i / 5) / 2.0,
  })
}

// All that a press could change.
fn effects(tab: BrowserTab) -> (Text, Int, Text?) {
  (tab.screen(), tab.downloads().size, tab.copied())
}

test "for 1.2 seconds after the last cut, nothing can be pressed anywhere that Cut was" {
  set_time_limit(10m)
  var dice = random.new(each(1..=12))
  width = [320, 672, 1056][dice.below(3)] + dice.below(350)
  height = 560 + dice.below(300)
  tab = open_by_touch("/?cuts=hhgsw", width, height)
  tab.set_reduced_motion(dice.below(2) == 0)
  tab.tap("Go home")
  tab.focus("Cut and unfold")
  spots = spots_all_over(cut_button(tab)).filter(spot => spot.y < F64(height))
  if dice.below(2) == 0 { tab.press("c") } else { tab.tap("Cut and unfold") }
  expect tab.address() == "/?cuts=hhgswh"

  finished = effects(tab)
  for pause in [0ms, 600ms, 590ms] {
    wait(pause)
    for i, spot in spots {
      if i % 2 == 0 { tap_at(tab, spot) } else { click_at(tab, spot) }
    }

    expect effects(tab) == finished
  }
}

test "a touch that begins where Cut was presses nothing, however long it's held" {
  tab = open_by_touch("/?cuts=hhgsw", 375, 635)
  tab.tap("Go home")
  spot = middle_of(cut_button(tab))
  tap_at(tab, spot)
  wait(1150ms)
  touch(tab, spot)
  wait(100ms)
  tab.finger_up()
  expect tab.address() == "/?cuts=hhgswh" and tab.is_focused(css("#verdict"))

  tap_at(tab, spot)
  expect tab.address() == "/?cuts="
}

test "a second tap doesn't dismiss the warning that the album couldn't be saved" {
  tab = open_by_touch("/?cuts=hhgsw", 375, 635)
  tab.set_storage_full(true)
  tab.tap("Go home")
  place = cut_button(tab)
  tab.tap("Cut and unfold")
  wait(600ms)
  dismiss = tab.bounding_box("Dismiss")
  expect dismiss.overlaps(place)
  tap_at(tab, middle_of(dismiss))
  expect tab.is_visible("Dismiss")

  wait(1s)
  tap_at(tab, middle_of(dismiss))
  expect not tab.is_visible("Dismiss")
}

test "the verdict waits for the paper after the last cut, but not when it comes from a link" {
  tab = open_tab("/?cuts=hhgsw")
  cut(tab, "h")
  wait(1300ms)
  expect tab.count(css(".finale.just-cut")) == 1
  tab.reload()
  expect tab.count(css(".finale")) == 1 and tab.count(css(".just-cut")) == 0
}

test "a finished design that's opened from a link can be pressed at once" {
  tab = open_by_touch("/?cuts=hhgswh", 375, 635)
  tap_at(tab, middle_of(tab.bounding_box("Save the design")))
  expect tab.downloads().size == 1
  tap_at(tab, middle_of(tab.bounding_box("Fresh sheet")))
  expect tab.address() == "/?cuts="
}

test "after the last cut, the rest of the screen works at once, and so does Cut if it comes back" {
  tab = open_tab("/?cuts=hhgsw")
  tab.press("4")
  tab.press("c")
  click_at(tab, middle_of(tab.bounding_box("Take back")))
  expect tab.address() == "/?cuts=hhgsw"
  tab.press("1")
  click_at(tab, middle_of(cut_button(tab)))
  expect tab.address() == "/?cuts=hhgsws"
}

test "keys work at once after the last cut" {
  tab = open_tab("/?cuts=hhgsw")
  for key in ["4", "c", "z"] { tab.press(key) }

  expect tab.address() == "/?cuts=hhgsw"
  expect tab.is_visible("You have found 4 of 24 endings.")
  expect tab.texts(css(".album h3")) == ["Ink on Every Door"]
  expect tab.is_visible(role(:img, "Go home, Go home, Give, Speak up, Wait, Go home"))
}
