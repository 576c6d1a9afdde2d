import test_tabs { css, open_tab, role }

with test_tabs

test "when Take back or Fresh sheet leaves a blank sheet, the first motif has the focus" {
  (code, button) = each(("h", "Take back"), ("hh", "Fresh sheet"))
  tab = open_tab("/?cuts={code}")
  tab.click(button)
  expect tab.attribute(css(".paper"), "aria-label") == "Folded red paper, with no motifs yet"
  expect tab.is_disabled("Choose a motif to trace")
  expect tab.is_focused(role(:button, "Speak up"))
}
