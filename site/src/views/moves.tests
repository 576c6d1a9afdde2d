// Tracing, cutting and going back, and where each leaves the focus.
import test_tabs { BrowserTab, css, open_tab, role }
import ../helpers { cut, has_blank_paper, paper_label }

with test_tabs

test "a motif is traced on folded paper, and is only cut when the player says so" {
  tab = open_tab("/")
  expect tab.is_disabled("Choose a motif to trace")
  tab.click("Wait")
  tab.click("Give")
  expect has_blank_paper(tab)
  tab.double_click("Cut and unfold")
  expect paper_label(tab) == "Unfolded red paper, cut with carp"
}

test "Take back rubs out a tracing before it touches a cut" {
  tab = open_tab("/?cuts=s")
  tab.click("Give")
  tab.click("Take back")
  expect paper_label(tab) == "Unfolded red paper, cut with magpies"
}

test "cuts can be taken back one at a time or all at once, and Back restores them" {
  tab = open_tab("/?cuts=hgw")
  expect tab.texts(css(".cuts li")) == ["Go home", "Give", "Wait", "4", "5", "6"]
  tab.click("Take back")
  expect tab.texts(css(".cuts li")) == ["Go home", "Give", "3", "4", "5", "6"]
  tab.click("Fresh sheet")
  expect tab.texts(css(".mood")) == ["Troubled", "Troubled", "Troubled", "Troubled"]
  expect tab.is_disabled("Take back") and tab.is_disabled("Fresh sheet")
  tab.back()
  expect tab.texts(css(".cuts li")) == ["Go home", "Give", "3", "4", "5", "6"]
}

test "Take back, Choose again, Fresh sheet and a reload stay within the opening" {
  tab = open_tab("/?opening=week&cuts=whhs")
  tab.click("Take back")
  expect tab.address() == "/?opening=week&cuts=whh"
  tab.click("Choose again on Tofu Day")
  expect tab.address() == "/?opening=week&cuts=w"
  tab.click("Fresh sheet")
  tab.reload()
  expect tab.address() == "/?opening=week&cuts="
  expect tab.texts(css(".prologue h3")) == ["Prologue A Bad Week"]
}

test "after a cut, the focus is back among the motifs" {
  tab = open_tab("/")
  cut(tab, "g")
  expect tab.is_focused(role(:button, "Give"))
}

test "when Take back or Fresh sheet leaves a blank sheet, the first motif has the focus" {
  (code, button) = each(("h", "Take back"), ("hh", "Fresh sheet"))
  tab = open_tab("/?cuts={code}")
  tab.click(button)
  expect has_blank_paper(tab)
  expect tab.is_disabled("Choose a motif to trace")
  expect tab.is_focused(role(:button, "Speak up"))
}

test "the first motif has the focus then, even if the button was pressed without getting it" {
  (code, button) = each(("h", "Take back"), ("hh", "Fresh sheet"))
  tab = open_tab("/?cuts={code}")
  tab.fire_event(button, "click")
  expect has_blank_paper(tab) and tab.is_focused(role(:button, "Speak up"))
}

type Way = press_it | shortcut | history

fn can_have_focus(tab: BrowserTab, button: Str) -> Bool {
  tab.is_visible(css("button:enabled", text: button))
}

test "whichever button is disabled under the focus, and however, the focus goes to the first motif" {
  set_time_limit(120s)
  (code, key) = each(("", "3"), ("h", ""), ("hh", ""), ("hh", "3"), ("hhgswh", ""))
  tab = open_tab("/")
  for button in ["Take back", "Fresh sheet", "Hint", "Cut and unfold"] {
    for way in Way.all {
      // Cut's own press returns the focus to the motif that was cut.
      if button == "Cut and unfold" and way == :press_it { continue }
      tab.visit("/?cuts={code}")
      if way == :history {
        // This leaves another design one step forward.
        if code == "" { cut(tab, "w") } else { tab.click("Fresh sheet") }
        tab.back()
      }

      if key != "" { tab.press(key) }
      if not can_have_focus(tab, button) { continue }
      tab.focus(button)
      match way {
        :press_it => tab.press("enter")
        :shortcut => tab.press("z")
        :history => tab.forward()
      }

      heir = if can_have_focus(tab, button) { button } else { "Speak up" }
      expect tab.is_focused(role(:button, heir))
    }
  }
}
