// What has to be in view at any size. phone.tests measures a phone's one screen.
import test_tabs { css, open_tab, role, wait }
import ./helpers { cut_button, is_on_screen, open_by_touch }

with test_tabs

test "the page fits a phone" {
  tab = open_tab(each("/", "/?cuts=hhgswh"))
  tab.resize(340, 700)
  wait(3s)
  expect not tab.overflows_horizontally(css("html"))
}

test "the table and all four windows fit a small laptop" {
  tab = open_tab(each("/?cuts=sw", "/?cuts=hhgsw", "/?opening=train", "/?cuts=hhgswh"))
  tab.resize(1366, 680)
  wait(3s)
  for part in [".bench", ".house.gaos", ".house.xiaoman"] {
    expect is_on_screen(tab.bounding_box(css(part)), 1366, 680)
  }
}

test "by touch on a phone, all of Cut is on the screen, and it's at least 44 px tall" {
  set_time_limit(120s)
  (width, height) = each((320, 568), (390, 800), (430, 930), (671, 800))
  tab = open_by_touch("/?cuts=swsss", width, height)
  expect is_on_screen(cut_button(tab), width, height) and cut_button(tab).height >= 44.0
  tab.tap("Give")
  expect is_on_screen(cut_button(tab), width, height) and cut_button(tab).height >= 44.0
}

// These lie on both sides of each size at which the layout changes.
const widths: List<Int> = [280, 320, 390, 671, 672, 1055, 1056, 1215, 1216, 1920]
const heights: List<Int> = [320, 500, 600, 719, 720, 1080]

test "at any size, all the scissors' buttons are on the screen, and by touch Cut is 44 px tall" {
  set_time_limit(5m)
  is_touch = each(true, false)
  address = each("/", "/?cuts=swsss")
  tab = if is_touch { open_by_touch(address, 390, 800) } else { open_tab(address) }
  for width in widths {
    for height in heights {
      tab.resize(width, height)
      buttons = tab.bounding_boxes(css(".scissors button"))
      expect buttons.size == 5 and buttons.all(box => is_on_screen(box, width, height))
      expect not is_touch or cut_button(tab).height >= 44.0
    }
  }
}

test "on a small phone, the scissors don't cover the hint" {
  tab = open_tab("/?cuts=hhgsw")
  tab.resize(375, 553)
  tab.click("Hint")
  expect not tab.bounding_box(css(".hint")).overlaps(tab.bounding_box(css(".scissors")))
}

test "a hint comes into full view, whatever the screen and wherever it was asked for" {
  set_time_limit(120s)
  (width, height) = each((340, 560), (844, 390), (1000, 560), (1280, 600))
  tab = open_tab("/?cuts=ggwss")
  tab.resize(width, height)
  for (place, key) in [("Hint", "enter"), ("Give", "h"), ("Choose again on Dough Day", "h")] {
    tab.press_in(role(:button, place), key)
    hint = tab.bounding_box(css(".hint"))
    expect hint.y.round() >= 0.0 and hint.y + hint.height <= F64(height)
    expect not hint.overlaps(tab.bounding_box(css(".scissors")))
    tab.press("h")
  }
}
