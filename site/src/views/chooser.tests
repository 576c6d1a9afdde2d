import test_tabs { BrowserTab, css, open_tab, role, wait }
import ../helpers { cut, has_blank_paper, open_list, pick }

with test_tabs

fn expect_fresh_sheet(tab: BrowserTab, opening: Opening) {
  expect tab.texts(css("#opening")) == ["{opening.title}"]
  expect has_blank_paper(tab)
  expect tab.count(css(".intention")) == 0 and tab.count(css(".hint")) == 0
  expect tab.is_focused(role(:button, "Speak up"))
}

test "the table names the current opening, and lists all four" {
  tab = open_tab("/?opening=week")
  expect tab.is_visible(role(:button, "Opening: A Bad Week"))
  open_list(tab)
  expect tab.texts(css(".chooser .name"))
    == ["The Lost Mynah", "The Big Order gentle", "A Bad Week hard", "The Last Train very hard"]
  expect tab.texts(css(".chooser [aria-checked=true] b")) == ["A Bad Week"]
}

test "another opening gives its fresh sheet, and Back returns to the last one" {
  tab = open_tab("/")
  tab.click("Wait")
  tab.click("Hint")
  pick(tab, :week)
  expect_fresh_sheet(tab, :week)
  expect tab.texts(css(".mood")) == ["Wretched", "Wretched", "Wretched", "Wretched"]

  cut(tab, "w")
  pick(tab, :week)
  expect tab.address() == "/?opening=week&cuts=w"
  pick(tab, :train)
  expect_fresh_sheet(tab, :train)
  tab.back()
  expect tab.texts(css("#opening")) == ["A Bad Week"]
  expect tab.texts(css(".day h3")) == ["Sweeping Day Wait"]

  tab.click("Fresh sheet")
  tab.reload()
  expect tab.texts(css("#opening")) == ["A Bad Week"]
}

test "choosing the current opening changes nothing, not even the history" {
  tab = open_tab("/?opening=week")
  cut(tab, "w")
  tab.click("Give")
  tab.click("Hint")
  before = tab.screen()
  pick(tab, :week)
  expect tab.screen() == before and tab.is_focused(css("#opening"))
  tab.back()
  expect tab.address() == "/?opening=week"
}

test "the history never carries a tracing or a hint to the same cuts in another opening" {
  tab = open_tab("/")
  pick(tab, :order)
  tab.click("Wait")
  tab.click("Hint")
  expect tab.count(css(".intention")) == 4 and tab.count(css(".hint")) == 1
  tab.focus("Cut and unfold")
  tab.back()
  expect_fresh_sheet(tab, :mynah)
}

test "an opening can be chosen by keys, even from a finished design" {
  tab = open_tab("/?cuts=hhgswh")
  tab.press_in(css("#opening"), "enter")
  for key in ["end", "up", "enter"] { tab.press(key) }

  expect_fresh_sheet(tab, :week)
}

test "what's typed in the list doesn't trace, cut, take back or ask for a hint" {
  tab = open_tab("/?cuts=h")
  tab.click("Wait")
  before = tab.screen()
  open_list(tab)
  for key in ["t", "h", "1", "c", "z", "z", "escape"] { tab.press(key) }

  expect tab.screen() == before
}

test "the verdict's offer is taken just as the list's is" {
  tab = open_tab("/?cuts=hhgswh")
  tab.click("Hint")
  tab.click("Try The Big Order next")
  expect_fresh_sheet(tab, :order)
  tab.back()
  expect tab.address() == "/?cuts=hhgswh"
}
