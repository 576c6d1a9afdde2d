// The opening and the design in the address: reloads, the browser's history, and links.
import test_tabs { css, open_tab }

with test_tabs

test "a link's other parts are ignored, and the next cut drops them" {
  tab = open_tab("/?utm_source=card&cuts=whh&opening=week#top")
  expect tab.texts(css("#opening")) == ["A Bad Week"]
  expect tab.texts(css(".cuts li")) == ["Wait", "Go home", "Go home", "4", "5", "6"]
  tab.press("1")
  tab.press("c")
  expect tab.address() == "/?opening=week&cuts=whhs"
}
