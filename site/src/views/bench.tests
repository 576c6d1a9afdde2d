import test_tabs { css, open_tab }
import ../helpers { has_blank_paper, paper_label }

with test_tabs

test "a motif is traced on folded paper, and is only cut when the player says so" {
  tab = open_tab("/")
  expect tab.is_disabled("Choose a motif to trace")
  tab.click("Wait")
  tab.click("Give")
  expect has_blank_paper(tab)
  tab.double_click("Cut and unfold")
  expect paper_label(tab) == "Unfolded red paper, cut with carp"
}

test "the table names the next cut and its day" {
  (code, heading) = each(
    ("hhg", "Cut 4 of 6 · Market Day"),
    ("hhgs", "Cut 5 of 6 · Dough Day"),
    ("hhgsw", "Cut 6 of 6 · Steamed Bun Day"),
  )
  expect open_tab("/?cuts={code}").texts(css(".date")) == [heading]
}
