// The album, and the best results that are worked out from it.
import test_tabs { BrowserTab, css, open_tab, role }
import ../helpers { best_results, cut, finish }

with test_tabs

test "an empty album has six plates for a household, and the happy one is last" {
  tab = open_tab("/")
  tab.click(role(:tab, each("Teacher Shen", "Xiaoman")))
  expect tab.texts(css(".album li"))
    == List.filled(5, Text("Still to find")) + ["The happy ending, still to find"]
}

test "the album keeps the endings that the player cuts, and not those of a friend's link" {
  tab = open_tab("/?cuts=hhgswh")
  expect tab.is_visible("You have found 0 of 24 endings.")
  tab.click("Fresh sheet")
  cut(tab, "swgwwh")
  tab.click("Choose again on Dough Day")
  cut(tab, "hs")
  tab.reload()
  expect tab.is_visible("You have found 5 of 24 endings.")
  expect tab.texts(css(".album h3")) == ["Ink on Every Door"]
  expect tab.attribute(css(".album .picture"), "data-title") == "Ink on Every Door"
  expect tab.has_text(css(".album"), "His couplets hang on every door.")
  expect tab.is_visible(role(:img, "Speak up, Wait, Give, Wait, Wait, Go home"))
  tab.click(role(:tab, "Xiaoman"))
  expect tab.texts(css(".album h3")) == ["Waiting Room Four", "The Lamp at the Gate"]
  expect tab.count(css(".album .shuttered")) == 4
}

test "a design that's finished twice is kept once" {
  tab = open_tab("/?cuts=hhgsw")
  for key in ["4", "c", "z", "4", "c", "z", "1", "c"] { tab.press(key) }

  expect tab.stored(:local, "album") == `{"codes":["hhgswh","hhgsws"]}`
  expect tab.is_visible("You have found 6 of 24 endings.")
}

test "a design can be finished even if the album can't be saved" {
  tab = open_tab("/?cuts=hhgsw")
  tab.set_storage_full(true)
  cut(tab, "h")
  expect tab.texts(css("#verdict")) == ["Four happy windows"]
}

test "two tabs that are played side by side add to one album" {
  (first, second) = (open_tab("/?cuts=hhgsw"), open_tab("/?cuts=hhhhh"))
  first.click("Go home")
  second.click("Speak up")
  first.click("Cut and unfold")
  second.click("Cut and unfold")
  expect first.is_visible("You have found 8 of 24 endings.")
  second.reload()
  expect second.is_visible("You have found 8 of 24 endings.")
}

test "two tabs that are played side by side keep each opening's result apart" {
  (first, second) = (open_tab("/?opening=order&cuts=swghh"), open_tab("/?cuts=hhhhh"))
  first.click("Wait")
  second.click("Speak up")
  first.click("Cut and unfold")
  second.click("Cut and unfold")
  for tab in [first, second] {
    expect best_results(tab) == ["Best: 0 of 4 happy", "Won", "No result yet", "No result yet"]
  }
}

// What the page saved for ghhgwh, before there were other openings.
const old_album = `{"codes":["ghhgwh"]}`

fn album_of(tab: BrowserTab) -> List<Text> {
  var found = List<Text>()
  for household in Household.all {
    tab.click(role(:tab, household.title))
    openings = tab.texts(css(".album .found-in"))
    for i, title in tab.texts(css(".album h3")) { found.push("{title}: {openings[i]}") }
  }

  found
}

test "an old album is The Lost Mynah's, and every opening adds to it" {
  set_time_limit(120s)
  tab = open_tab("/")
  tab.store(:local, "album", old_album)
  tab.visit("/?opening=train&cuts=ghhgwh")
  expect tab.is_visible("You have found 4 of 24 endings.")
  expect best_results(tab) == ["Won", "No result yet", "No result yet", "No result yet"]
  expect tab.stored(:local, "album") == old_album

  tab.click("Take back")
  finish(tab, "h")
  expect best_results(tab) == ["Won", "No result yet", "No result yet", "Won"]
  expect album_of(tab) == [
    "Ink on Every Door: Found in The Lost Mynah",
    "Baba’s Night Off: Found in The Lost Mynah",
    "A Table for Two: Found in The Lost Mynah",
    "The Lamp at the Gate: Found in The Lost Mynah",
  ]

  tab.click("Try The Big Order next")
  cut(tab, "hhgswh")
  tab.reload()
  expect best_results(tab) == ["Won", "Best: 2 of 4 happy", "No result yet", "Won"]
  expect tab.is_visible("You have found 6 of 24 endings.")
  expect tab.is_visible(role(:img, "Go home, Go home, Give, Speak up, Wait, Go home"))
  expect album_of(tab) == [
    "Have You Eaten?: Found in The Big Order",
    "Ink on Every Door: Found in The Lost Mynah",
    "Baba’s Night Off: Found in The Lost Mynah",
    "Shop to Let: Found in The Big Order",
    "A Table for Two: Found in The Lost Mynah",
    "The Lamp at the Gate: Found in The Lost Mynah",
  ]
}
