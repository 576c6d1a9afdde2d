import test_tabs { open_tab }

with test_tabs

test "Z takes back one cut, even if it's held a moment too long" {
  tab = open_tab("/?cuts=hhgsw")
  tab.key_down("z")
  for _ in 0..4 { tab.key_repeat("z") }

  tab.key_up("z")
  expect tab.address() == "/?cuts=hhgs"
}
