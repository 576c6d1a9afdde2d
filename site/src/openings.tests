// The page in the openings that follow The Lost Mynah.
import test_tabs { BrowserTab, css, open_tab, role, wait }
import ./helpers { best_results, cut, has_blank_paper }
import ./story/household { Household }
import ./story/opening { Opening }
import ./story/prologue

with test_tabs

test "The Big Order begins with blank paper and its own moods, and goes on from them" {
  tab = open_tab("/?opening=order")
  expect has_blank_paper(tab)
  expect tab.texts(css(".mood")) == ["Hopeful", "Troubled", "Hopeful", "Wretched"]
  cut(tab, "g")
  expect tab.texts(css(".mood")) == ["Nearly there", "Hopeful", "Nearly there", "Hopeful"]
  expect tab.address() == "/?opening=order&cuts=g"
}

test "a prologue heads the tale so far, even on a fresh sheet, and is no day or cut" {
  opening = each(Opening.order, Opening.week, Opening.train)
  words = Household.all.filter_map(it => prologue.words(opening, it)).map(past => "{past}")
  tab = open_tab("/?opening={opening.name}")
  expect tab.texts(css(".prologue h3")) == ["Prologue {opening.title}"]
  expect tab.texts(css(".prologue p")) == words
  expect tab.texts(css(".prologue h4 small")) == tab.texts(css(".mood"))
  expect tab.count(css(".day")) == 0 and tab.count(css(".prologue button")) == 0
  expect tab.is_visible("Cut 1 of 6 · Sweeping Day") and tab.is_disabled("Take back")
  expect tab.is_visible("Each cut will add a day here.")

  cut(tab, "w")
  expect tab.texts(css(".part p"))[..4] == words
  expect tab.texts(css(".day h3")) == ["Sweeping Day Wait"]
}

test "The Lost Mynah has no prologue" {
  tab = open_tab("/")
  expect tab.count(css(".prologue")) == 0
  expect tab.is_visible("Nothing has happened yet. Each cut will add a day here.")
}

test "a tracing remembers the prologue, as its cut does" {
  tab = open_tab("/?opening=week&cuts=h")
  again = "He takes the long road to the old house again."
  tab.click("Go home")
  expect tab.texts(css(".shen .intention")) == ["If you cut this: {again}"]
  tab.click("Cut and unfold")
  expect tab.has_text(css(".house.shen .episode"), again)
  expect tab.has_text(css(".day:last-child .part.shen"), again)
}
