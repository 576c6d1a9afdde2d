import test_tabs { open_tab }

with test_tabs

test "Z takes back one cut, even if it's held a moment too long" {
  tab = open_tab("/?cuts=hhgsw")
  tab.key_down("z")
  for _ in 0..4 { tab.key_repeat("z") }

  tab.key_up("z")
  expect tab.address() == "/?cuts=hhgs"
}

test "holding any shortcut does just what pressing it does" {
  set_time_limit(120s)
  (held, pressed) = (open_tab("/?cuts=hhg"), open_tab("/?cuts=hhg"))
  for command in commands {
    pressed.press(command.keys)
    held.key_down(command.keys)
    held.key_repeat(command.keys)
    held.key_up(command.keys)
    expect held.screen() == pressed.screen()
  }
}
