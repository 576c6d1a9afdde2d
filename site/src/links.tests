// The opening and the design in the address: reloads, the browser's history, and links.
import test_tabs { css, open_tab }
import ./helpers { cut, finish, has_blank_paper, paper_label }

with test_tabs

test "a reload keeps the cuts, and Back takes one back along with any tracing" {
  tab = open_tab("/")
  cut(tab, "sh")
  tab.click("Wait")
  tab.back()
  expect tab.is_disabled("Choose a motif to trace")
  tab.reload()
  expect paper_label(tab) == "Unfolded red paper, cut with magpies"
}

test "a damaged link gives a fresh sheet" {
  tab = open_tab(each("/?cuts=sxw", "/?cuts=sssssss"))
  expect has_blank_paper(tab)
}

test "damaged cuts give a fresh sheet of the opening that's named" {
  tab = open_tab("/?opening=week&cuts={each("hx", "hhhhhhh")}")
  expect has_blank_paper(tab)
  expect tab.texts(css(".prologue h3")) == ["Prologue A Bad Week"]
}

test "an unknown opening gives a fresh sheet of The Lost Mynah, whatever the cuts" {
  tab = open_tab("/?opening={each("spring", "", "Week", "mynah")}&cuts=hh")
  expect has_blank_paper(tab)
  expect tab.texts(css(".mood")) == ["Troubled", "Troubled", "Troubled", "Troubled"]
  cut(tab, "w")
  expect tab.address() == "/?cuts=w"
}

test "a link's other parts are ignored, and the next cut drops them" {
  tab = open_tab("/?utm_source=card&cuts=whh&opening=week#top")
  expect tab.texts(css("#opening")) == ["A Bad Week"]
  expect tab.texts(css(".cuts li")) == ["Wait", "Go home", "Go home", "4", "5", "6"]
  tab.press("1")
  tab.press("c")
  expect tab.address() == "/?opening=week&cuts=whhs"
}

test "a copied link shows a friend the same opening and endings" {
  (address, cuts_to_make, prologue) =
    each(("/", "hhgswh", ""), ("/?opening=week&cuts=whhswh", "", "Prologue A Bad Week"))
  tab = open_tab(address)
  if cuts_to_make != "" { finish(tab, cuts_to_make) }
  tab.click("Copy a link")
  (_, some(query)) = (tab.copied() else "").cut('?') else panic("the link has the design")

  friend = open_tab("/?{query}", browser: "friend")
  expect friend.texts(css(".prologue h3")).join("") == prologue
  expect friend.texts(css("#verdict")) == ["Four happy windows"]
  expect friend.texts(css(".ending h3"))
    == ["Ink on Every Door", "Baba’s Night Off", "A Table for Two", "The Lamp at the Gate"]
}
