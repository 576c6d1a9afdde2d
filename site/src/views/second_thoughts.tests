import test_tabs { BrowserTab, css, open_tab, role }
import ../helpers { cut }

with test_tabs

test "when Take back or Fresh sheet leaves a blank sheet, the first motif has the focus" {
  (code, button) = each(("h", "Take back"), ("hh", "Fresh sheet"))
  tab = open_tab("/?cuts={code}")
  tab.click(button)
  expect tab.attribute(css(".paper"), "aria-label") == "Folded red paper, with no motifs yet"
  expect tab.is_disabled("Choose a motif to trace")
  expect tab.is_focused(role(:button, "Speak up"))
}

type Way = press_it | shortcut | history

fn can_have_focus(tab: BrowserTab, button: Str) -> Bool {
  tab.is_visible(css("button:enabled", text: button))
}

test "whichever button is disabled under the focus, and however, the focus goes to the first motif" {
  set_time_limit(120s)
  (code, key) = each(("", "3"), ("h", ""), ("hh", ""), ("hh", "3"), ("hhgswh", ""))
  tab = open_tab("/")
  for button in ["Take back", "Fresh sheet", "Hint", "Cut and unfold"] {
    for way in Way.all {
      // Cut's own press returns the focus to the motif that was cut.
      if button == "Cut and unfold" and way == :press_it { continue }
      tab.visit("/?cuts={code}")
      if way == :history {
        // This leaves another design one step forward.
        if code == "" { cut(tab, "w") } else { tab.click("Fresh sheet") }
        tab.back()
      }

      if key != "" { tab.press(key) }
      if not can_have_focus(tab, button) { continue }
      tab.focus(button)
      match way {
        :press_it => tab.press("enter")
        :shortcut => tab.press("z")
        :history => tab.forward()
      }

      heir = if can_have_focus(tab, button) { button } else { "Speak up" }
      expect tab.is_focused(role(:button, heir))
    }
  }
}
