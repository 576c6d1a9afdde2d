import test_tabs { css, open_tab }

with test_tabs

test "the verdict has a remark to suit it" {
  (code, remark) = each(
    ("hhhhhs", "It’s a lovely design, at least. There is plenty more paper."),
    ("swgwwh", "So close. They all keep glancing over at the fourth."),
    ("hhgswh", "One design, and room in it for everyone. Happy New Year!"),
  )
  expect open_tab("/?cuts={code}").texts(css("#verdict + p")) == [remark]
}
