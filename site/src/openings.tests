// The page in the openings that follow The Lost Mynah.
import test_tabs { BrowserTab, css, open_tab, role, wait }
import ./helpers { best_results, cut, has_blank_paper }
import ./story/household { Household }
import ./story/opening { Opening }
import ./story/prologue

with test_tabs

test "The Big Order begins with blank paper and its own moods, and goes on from them" {
  tab = open_tab("/?opening=order")
  expect has_blank_paper(tab)
  expect tab.texts(css(".mood")) == ["Hopeful", "Troubled", "Hopeful", "Wretched"]
  cut(tab, "g")
  expect tab.texts(css(".mood")) == ["Nearly there", "Hopeful", "Nearly there", "Hopeful"]
  expect tab.address() == "/?opening=order&cuts=g"
}

test "the same cuts end otherwise in another opening, but save the same file" {
  (order, mynah) = (open_tab("/?opening=order&cuts=hhgswh"), open_tab("/?cuts=hhgswh"))
  expect order.texts(css(".ending h3"))
    == ["Have You Eaten?", "Baba’s Night Off", "Shop to Let", "The Lamp at the Gate"]
  expect order.texts(css("#verdict")) == ["Two happy windows"]
  expect mynah.texts(css("#verdict")) == ["Four happy windows"]

  wait(2s)
  order.click("Save the design")
  mynah.click("Save the design")
  (file, other) = (order.downloads()[0], mynah.downloads()[0])
  expect file.name == other.name and file.text() == other.text()
}

test "a prologue heads the tale so far, even on a fresh sheet, and is no day or cut" {
  opening = each(Opening.order, Opening.week, Opening.train)
  words = Household.all.filter_map(it => prologue.words(opening, it)).map(past => "{past}")
  tab = open_tab("/?opening={opening.name}")
  expect tab.texts(css(".prologue h3")) == ["Prologue {opening.title}"]
  expect tab.texts(css(".prologue p")) == words
  expect tab.texts(css(".prologue h4 small")) == tab.texts(css(".mood"))
  expect tab.count(css(".day")) == 0 and tab.count(css(".prologue button")) == 0
  expect tab.is_visible("Cut 1 of 6 · Sweeping Day") and tab.is_disabled("Take back")
  expect tab.is_visible("Each cut will add a day here.")

  cut(tab, "w")
  expect tab.texts(css(".part p"))[..4] == words
  expect tab.texts(css(".day h3")) == ["Sweeping Day Wait"]
}

test "The Lost Mynah has no prologue" {
  tab = open_tab("/")
  expect tab.count(css(".prologue")) == 0
  expect tab.is_visible("Nothing has happened yet. Each cut will add a day here.")
}

test "a tracing remembers the prologue, as its cut does" {
  tab = open_tab("/?opening=week&cuts=h")
  again = "He takes the long road to the old house again."
  tab.click("Go home")
  expect tab.texts(css(".shen .intention")) == ["If you cut this: {again}"]
  tab.click("Cut and unfold")
  expect tab.has_text(css(".house.shen .episode"), again)
  expect tab.has_text(css(".day:last-child .part.shen"), again)
}

test "an unknown opening gives a fresh sheet of The Lost Mynah, whatever the cuts" {
  tab = open_tab("/?opening={each("spring", "", "Week", "mynah")}&cuts=hh")
  expect has_blank_paper(tab)
  expect tab.texts(css(".mood")) == ["Troubled", "Troubled", "Troubled", "Troubled"]
  cut(tab, "w")
  expect tab.address() == "/?cuts=w"
}

test "damaged cuts give a fresh sheet of the opening that's named" {
  tab = open_tab("/?opening=week&cuts={each("hx", "hhhhhhh")}")
  expect has_blank_paper(tab)
  expect tab.texts(css(".prologue h3")) == ["Prologue A Bad Week"]
}

test "a copied link carries the opening" {
  tab = open_tab("/?opening=week&cuts=whhswh")
  wait(2s)
  tab.click("Copy a link")
  (_, some(query)) = (tab.copied() else "").cut('?') else panic("the link has the design")
  friend = open_tab("/?{query}", browser: "friend")
  expect friend.texts(css(".prologue h3")) == ["Prologue A Bad Week"]
  expect friend.texts(css("#verdict")) == ["Four happy windows"]
}

// What the page saved for ghhgwh, before there were other openings.
const old_album = `{"codes":["ghhgwh"]}`

fn album_of(tab: BrowserTab) -> List<Text> {
  var found = List<Text>()
  for household in Household.all {
    tab.click(role(:tab, household.title))
    openings = tab.texts(css(".album .found-in"))
    for i, title in tab.texts(css(".album h3")) { found.push("{title}: {openings[i]}") }
  }

  found
}

test "an old album is The Lost Mynah's, and every opening adds to it" {
  set_time_limit(120s)
  tab = open_tab("/")
  tab.store(:local, "album", old_album)
  tab.visit("/?opening=train&cuts=ghhgwh")
  expect tab.is_visible("You have found 4 of 24 endings.")
  expect best_results(tab) == ["Won", "No result yet", "No result yet", "No result yet"]
  expect tab.stored(:local, "album") == old_album

  tab.click("Take back")
  cut(tab, "h")
  expect best_results(tab) == ["Won", "No result yet", "No result yet", "Won"]
  expect album_of(tab) == [
    "Ink on Every Door: Found in The Lost Mynah",
    "Baba’s Night Off: Found in The Lost Mynah",
    "A Table for Two: Found in The Lost Mynah",
    "The Lamp at the Gate: Found in The Lost Mynah",
  ]

  wait(2s)
  tab.click("Try The Big Order next")
  cut(tab, "hhgswh")
  tab.reload()
  expect best_results(tab) == ["Won", "Best: 2 of 4 happy", "No result yet", "Won"]
  expect tab.is_visible("You have found 6 of 24 endings.")
  expect tab.is_visible(role(:img, "Go home, Go home, Give, Speak up, Wait, Go home"))
  expect album_of(tab) == [
    "Have You Eaten?: Found in The Big Order",
    "Ink on Every Door: Found in The Lost Mynah",
    "Baba’s Night Off: Found in The Lost Mynah",
    "Shop to Let: Found in The Big Order",
    "A Table for Two: Found in The Lost Mynah",
    "The Lamp at the Gate: Found in The Lost Mynah",
  ]
}

test "two tabs that are played side by side keep each opening's result apart" {
  (first, second) = (open_tab("/?opening=order&cuts=swghh"), open_tab("/?cuts=hhhhh"))
  first.click("Wait")
  second.click("Speak up")
  first.click("Cut and unfold")
  second.click("Cut and unfold")
  for tab in [first, second] {
    expect best_results(tab) == ["Best: 0 of 4 happy", "Won", "No result yet", "No result yet"]
  }
}
