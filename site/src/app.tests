import test_tabs { css, open_tab }
import ./helpers { cut, design_of }
import ./paper/sheet

with test_tabs

test "a motif is traced on folded paper, and is only cut when the player says so" {
  tab = open_tab("/")
  expect tab.is_disabled("Cut and unfold")
  tab.click("Wait")
  tab.click("Give")
  expect tab.attribute(css(".paper"), "aria-label") == "Folded red paper, with no motifs yet"
  tab.double_click("Cut and unfold")
  expect tab.attribute(css(".paper"), "aria-label") == "Unfolded red paper, cut with goldfish"
}

test "all eight layers have the six cuts, and there's no seventh" {
  tab = open_tab("/")
  cut(tab, "hgwssw")
  expect tab.count(css(".paper .layer")) == 8
  for layer in 1..=8 {
    drawn = tab.attribute(css(".paper .layer:nth-child({layer})"), "d")
    expect drawn == sheet.wedge(design_of("hgwssw"))
  }

  expect not tab.is_visible("Cut and unfold")
}

test "a reload keeps the cuts, and Back takes one back along with any tracing" {
  tab = open_tab("/")
  cut(tab, "sh")
  tab.click("Wait")
  tab.back()
  expect tab.is_disabled("Cut and unfold")
  tab.reload()
  expect tab.attribute(css(".paper"), "aria-label") == "Unfolded red paper, cut with magpies"
}

test "a damaged link gives a fresh sheet" {
  tab = open_tab(each("/?cuts=sxw", "/?cuts=sssssss"))
  expect tab.attribute(css(".paper"), "aria-label") == "Folded red paper, with no motifs yet"
}
