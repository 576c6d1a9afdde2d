import test_tabs { css, open_tab }

with test_tabs

test "the table names the next cut and its day" {
  (code, heading) = each(
    ("hhg", "Cut 4 of 6 · Market Day"),
    ("hhgs", "Cut 5 of 6 · Dough Day"),
    ("hhgsw", "Cut 6 of 6 · Steamed Bun Day"),
  )
  expect open_tab("/?cuts={code}").texts(css(".date")) == [heading]
}
