import test_tabs { BrowserTab, css, open_tab, role }
import ../helpers { cut, has_blank_paper }

with test_tabs

test "when Take back or Fresh sheet leaves a blank sheet, the first motif has the focus" {
  (code, button) = each(("h", "Take back"), ("hh", "Fresh sheet"))
  tab = open_tab("/?cuts={code}")
  tab.click(button)
  expect has_blank_paper(tab)
  expect tab.is_disabled("Choose a motif to trace")
  expect tab.is_focused(role(:button, "Speak up"))
}

type Way = press_it | shortcut | history

fn can_have_focus(tab: BrowserTab, button: Str) -> Bool {
  tab.is_visible(css("button:enabled", text: button))
}

test "whichever button is disabled under the focus, and however, the focus goes to the first motif" {
  set_time_limit(120s)
  (code, key) = each(("", "3"), ("h", ""), ("hh", ""), ("hh", "3"), ("hhgswh", ""))
  tab = open_tab("/")
  for button in ["Take back", "Fresh sheet", "Hint", "Cut and unfold"] {
    for way in Way.all {
      // Cut's own press returns the focus to the motif that was cut.
      if button == "Cut and unfold" and way == :press_it { continue }
      tab.visit("/?cuts={code}")
      if way == :history {
        // This leaves another design one step forward.
        if code == "" { cut(tab, "w") } else { tab.click("Fresh sheet") }
        tab.back()
      }

      if key != "" { tab.press(key) }
      if not can_have_focus(tab, button) { continue }
      tab.focus(button)
      match way {
        :press_it => tab.press("enter")
        :shortcut => tab.press("z")
        :history => tab.forward()
      }

      heir = if can_have_focus(tab, button) { button } else { "Speak up" }
      expect tab.is_focused(role(:button, heir))
    }
  }
}

fn hint_at(query: Str) -> Text {
  tab = open_tab("/?{query}")
  tab.click("Hint")
  tab.texts(css(".hint")).join("|")
}

test "a hint names who it's too late for" {
  expect hint_at("cuts=shh")
    == "It’s too late for Xiaoman. Keep the first cut, and take back the rest."
  expect hint_at("opening=order&cuts=swhhs")
    == "It’s too late for Teacher Shen. Keep the first 4 cuts, and take back the rest."
}

test "today's mood doesn't settle who it's too late for" {
  expect open_tab("/?cuts=shg").texts(css(".mood"))[..3] == ["Wretched", "Wretched", "Hopeful"]
  expect hint_at("cuts=shg")
    == "It’s too late for the Gaos. Keep the first cut, and take back the rest."
}

test "the same cuts lose different households in each opening" {
  expect hint_at("cuts=swhw")
    == "It’s too late for all four. Keep the first 2 cuts, and take back the rest."
  expect hint_at("opening=order&cuts=swhw")
    == "It’s too late for Teacher Shen and Duoduo. Keep the first 3 cuts, and take back the rest."
  expect hint_at("opening=week&cuts=swhw")
    == "It’s too late for the Gaos and Xiaoman. Start a fresh sheet."
  expect hint_at("opening=train&cuts=swhw")
    == "It’s too late for Teacher Shen, Duoduo and the Gaos. Start a fresh sheet."
}

test "on a finished design, a hint names those who didn't end happily" {
  expect hint_at("cuts=hhgsws")
    == "It’s too late for the Gaos and Xiaoman. Keep the first 5 cuts, and take back the rest."
}

test "a hint names nobody if each household can still end happily, but not all together" {
  expect hint_at("opening=week&cuts=wswhg")
    == "This sheet can’t make all four happy. Keep the first 4 cuts, and take back the rest."
}

test "a tracing loses nobody, and after its cut nobody is named until a hint is asked for" {
  tab = open_tab("/?cuts=sg")
  tab.click("Wait")
  tab.click("Hint")
  expect tab.texts(css(".hint")) == ["All four can still end happily. Try the carp (Give) next."]

  tab.click("Cut and unfold")
  expect tab.count(css(".hint")) == 0 and not tab.has_text(css("body"), "too late")
  tab.click("Hint")
  expect tab.has_text(css("body"), "too late")

  // With the lantern, it would be too late for more of them.
  hint = "It’s too late for Xiaoman. Keep the first 2 cuts, and take back the rest."
  expect tab.texts(css(".hint")) == [hint]
  tab.click("Go home")
  expect tab.texts(css(".hint")) == [hint]
}

test "asking who it's too late for changes no tale, result or album" {
  tab = open_tab("/?cuts=hhgsw")
  cut(tab, "s")
  story = css(".house, .chapter, #verdict")
  (told, album) = (tab.texts(story), tab.stored(:local, "album"))
  expect album is not none

  tab.click("Hint")
  expect tab.has_text(css(".hint"), "too late")
  expect tab.texts(story) == told and tab.stored(:local, "album") == album
  expect tab.address() == "/?cuts=hhgsws"
}

test "a hint stays when a tracing is taken back, and goes when it's asked for again" {
  tab = open_tab("/?cuts=hh")
  for key in ["h", "3"] { tab.press(key) }

  expect tab.count(css(".intention")) == 4
  tab.press("z")
  expect tab.count(css(".intention")) == 0 and tab.address() == "/?cuts=hh"
  expect tab.texts(css(".hint")) == ["All four can still end happily. Try the carp (Give) next."]
  tab.press("h")
  expect tab.texts(css(".hint")) == []
}
