import test_tabs { BrowserTab, css, open_tab }
import ../helpers { cut, design_of, eight_ways, papers }

with test_tabs

fn drawn(tab: BrowserTab, selector: Str) -> Text {
  tab.attribute(css(selector), "d") else panic("it's a path")
}

fn expect_design_everywhere(tab: BrowserTab, code: Str) {
  wedge = sheet.wedge(design_of(code))
  for paper in papers {
    expect tab.count(css("{paper} .layer")) == 8
    for way in eight_ways {
      expect drawn(tab, "{paper} .layer[fill-rule=evenodd][transform='{way}']") == wedge
    }
  }
}

test "the table and all four windows have the design eight ways round, as it changes" {
  set_time_limit(120s)
  tab = open_tab("/?cuts=hgwss")
  expect_design_everywhere(tab, "hgwss")
  tab.click("Give")
  expect_design_everywhere(tab, "hgwss")
  tab.click("Cut and unfold")
  expect_design_everywhere(tab, "hgwssg")
  tab.click("Choose again on Stewing Day")
  expect_design_everywhere(tab, "hg")
}
