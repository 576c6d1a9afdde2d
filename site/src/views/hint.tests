// What the hint says, and when it shows. story/advice.tests checks the advice for every design.
import test_tabs { BrowserTab, css, open_tab }
import ../helpers { cut }

with test_tabs

fn shown_hint(tab: BrowserTab) -> Text? {
  hints = tab.texts(css(".hint"))
  expect hints.size <= 1
  hints.first()
}

// The button and the key have to give the same hint.
fn hint_at(query: Str) -> Text {
  tab = open_tab("/?{query}")
  tab.click("Hint")
  hint = shown_hint(tab) else panic("Hint gives one")
  for _ in 0..2 { tab.press("h") }

  expect shown_hint(tab) == hint
  hint
}

test "a hint has words for a motif, for keeping one cut, and for a happy ending" {
  expect hint_at("cuts=") == "All four can still end happily. Try the magpies (Speak up) next."
  expect hint_at("cuts=hh") == "All four can still end happily. Try the carp (Give) next."
  expect hint_at("cuts=ss")
    == "This sheet can’t make all four happy. Keep the first cut, and take back the rest."
  expect hint_at("cuts=hhgswh") == "There is nothing left to mend. Have you eaten?"
}

test "a hint is for the current opening, where even the first cut can be fatal" {
  expect hint_at("opening=train") == "All four can still end happily. Try the carp (Give) next."
  expect hint_at("opening=train&cuts=s")
    == "This sheet can’t make all four happy. Start a fresh sheet."
  expect hint_at("opening=train&cuts=hhgswh")
    == "It’s too late for Teacher Shen and the Gaos. Start a fresh sheet."
  expect hint_at("opening=week&cuts=hh")
    == "This sheet can’t make all four happy. Keep the first cut, and take back the rest."
}

test "a hint names who it's too late for" {
  expect hint_at("cuts=shh")
    == "It’s too late for Xiaoman. Keep the first cut, and take back the rest."
  expect hint_at("opening=order&cuts=swhhs")
    == "It’s too late for Teacher Shen. Keep the first 4 cuts, and take back the rest."
}

test "today's mood doesn't settle who it's too late for" {
  expect open_tab("/?cuts=shg").texts(css(".mood"))[..3] == ["Wretched", "Wretched", "Hopeful"]
  expect hint_at("cuts=shg")
    == "It’s too late for the Gaos. Keep the first cut, and take back the rest."
}

test "the same cuts lose different households in each opening" {
  expect hint_at("cuts=swhw")
    == "It’s too late for all four. Keep the first 2 cuts, and take back the rest."
  expect hint_at("opening=order&cuts=swhw")
    == "It’s too late for Teacher Shen and Duoduo. Keep the first 3 cuts, and take back the rest."
  expect hint_at("opening=week&cuts=swhw")
    == "It’s too late for the Gaos and Xiaoman. Start a fresh sheet."
  expect hint_at("opening=train&cuts=swhw")
    == "It’s too late for Teacher Shen, Duoduo and the Gaos. Start a fresh sheet."
}

test "on a finished design, a hint names those who didn't end happily" {
  expect hint_at("cuts=hhgsws")
    == "It’s too late for the Gaos and Xiaoman. Keep the first 5 cuts, and take back the rest."
}

test "a hint names nobody if each household can still end happily, but not all together" {
  expect hint_at("opening=week&cuts=wswhg")
    == "This sheet can’t make all four happy. Keep the first 4 cuts, and take back the rest."
}

test "a hint names the next cut or how far to go back, and goes when the paper changes" {
  tab = open_tab("/?cuts=gg")
  tab.click("Hint")
  expect shown_hint(tab) == "All four can still end happily. Try the plum blossom (Wait) next."
  cut(tab, "wss")
  expect shown_hint(tab) is none
  tab.click("Hint")
  expect shown_hint(tab)
    == "It’s too late for Teacher Shen, Duoduo and the Gaos. Keep the first 3 cuts, and take back the rest."
}

test "a hint stays when a tracing is taken back, and goes when it's asked for again" {
  tab = open_tab("/?cuts=hh")
  for key in ["h", "3"] { tab.press(key) }

  expect tab.count(css(".intention")) == 4
  tab.press("z")
  expect tab.count(css(".intention")) == 0 and tab.address() == "/?cuts=hh"
  expect shown_hint(tab) == "All four can still end happily. Try the carp (Give) next."
  tab.press("h")
  expect shown_hint(tab) is none
}

test "a tracing loses nobody, and after its cut nobody is named until a hint is asked for" {
  tab = open_tab("/?cuts=sg")
  tab.click("Wait")
  tab.click("Hint")
  expect shown_hint(tab) == "All four can still end happily. Try the carp (Give) next."

  tab.click("Cut and unfold")
  expect shown_hint(tab) is none and not tab.has_text(css("body"), "too late")
  tab.click("Hint")
  expect tab.has_text(css("body"), "too late")

  // With the lantern, it would be too late for more of them.
  hint = "It’s too late for Xiaoman. Keep the first 2 cuts, and take back the rest."
  expect shown_hint(tab) == hint
  tab.click("Go home")
  expect shown_hint(tab) == hint
}

test "asking who it's too late for changes no tale, result or album" {
  tab = open_tab("/?cuts=hhgsw")
  cut(tab, "s")
  story = css(".house, .chapter, #verdict")
  (told, album) = (tab.texts(story), tab.stored(:local, "album"))
  expect album is not none

  tab.click("Hint")
  expect tab.has_text(css(".hint"), "too late")
  expect tab.texts(story) == told and tab.stored(:local, "album") == album
  expect tab.address() == "/?cuts=hhgsws"
}
