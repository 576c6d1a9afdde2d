import test_tabs { css, open_tab }
import ../helpers { cut }
import ../story/opening { Opening }

with test_tabs

test "the tale so far has each day as it was, and any day can be chosen again" {
  tab = open_tab("/?cuts=swg")
  expect tab.texts(css(".day h3")) == ["Sweeping Day Speak up", "Tofu Day Wait", "Stewing Day Give"]
  expect tab.texts(css(".part.gaos h4 small")) == ["Wretched", "Hopeful", "Nearly there"]
  expect tab.texts(css(".day:first-child .part.xiaoman p")) == [
    "She asks her boss for her wages, in front of everyone. He fires her, in front of everyone.",
  ]
  expect tab.count(css(".day:last-child .spill")) == 4

  tab.click("Choose again on Tofu Day")
  expect tab.texts(css(".day h3")) == ["Sweeping Day Speak up"]
  expect tab.is_visible("Cut 2 of 6 · Tofu Day")
}

test "a prologue heads the tale so far, even on a fresh sheet, and is no day or cut" {
  opening = each(Opening.order, Opening.week, Opening.train)
  words = Household.all.filter_map(it => prologue.words(opening, it)).map(past => "{past}")
  tab = open_tab("/?opening={opening.name}")
  expect tab.texts(css(".prologue h3")) == ["Prologue {opening.title}"]
  expect tab.texts(css(".prologue p")) == words
  expect tab.texts(css(".prologue h4 small")) == tab.texts(css(".mood"))
  expect tab.count(css(".day")) == 0 and tab.count(css(".prologue button")) == 0
  expect tab.is_visible("Cut 1 of 6 · Sweeping Day") and tab.is_disabled("Take back")
  expect tab.is_visible("Each cut will add a day here.")

  cut(tab, "w")
  expect tab.texts(css(".part p"))[..4] == words
  expect tab.texts(css(".day h3")) == ["Sweeping Day Wait"]
}

test "The Lost Mynah has no prologue" {
  tab = open_tab("/")
  expect tab.count(css(".prologue")) == 0
  expect tab.is_visible("Nothing has happened yet. Each cut will add a day here.")
}
