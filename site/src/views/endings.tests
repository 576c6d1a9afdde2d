import test_tabs { css, open_tab, role }

with test_tabs

test "an empty album has six plates for a household, and the happy one is last" {
  tab = open_tab("/")
  tab.click(role(:tab, each("Teacher Shen", "Xiaoman")))
  expect tab.texts(css(".album li"))
    == List.filled(5, Text("Still to find")) + ["The happy ending, still to find"]
}

test "a design that's finished twice is kept once" {
  tab = open_tab("/?cuts=hhgsw")
  for key in ["4", "c", "z", "4", "c", "z", "1", "c"] { tab.press(key) }

  expect tab.stored(:local, "album") == `{"codes":["hhgswh","hhgsws"]}`
  expect tab.is_visible("You have found 6 of 24 endings.")
}
