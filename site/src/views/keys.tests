import test_tabs { css, open_tab }

with test_tabs

test "the whole game can be played by keys" {
  tab = open_tab("/")
  for key in ["c", "z", "4", "c", "c", "4", "c", "3", "c", "1", "c", "2", "c", "4", "c", "1", "c"] {
    tab.press(key)
  }

  expect tab.address() == "/?cuts=hhgswh"
  expect tab.is_focused(css("#verdict"))
}

test "README.md's example runs as shown" {
  tab = open_tab("/")
  for key in ["4", "c", "4", "c"] { tab.press(key) }

  expect tab.texts(css(".date")) == ["Cut 3 of 6 · Stewing Day"]
  tab.press("h")
  expect tab.texts(css(".hint")) == ["All four can still end happily. Try the carp (Give) next."]
  for key in ["3", "c", "1", "c", "2", "c", "4", "c"] { tab.press(key) }

  expect tab.texts(css("#verdict")) == ["Four happy windows"] and tab.address() == "/?cuts=hhgswh"
}

test "Z takes back one cut, even if it's held a moment too long" {
  tab = open_tab("/?cuts=hhgsw")
  tab.key_down("z")
  for _ in 0..4 { tab.key_repeat("z") }

  tab.key_up("z")
  expect tab.address() == "/?cuts=hhgs"
}

test "holding any shortcut does just what pressing it does" {
  set_time_limit(120s)
  (held, pressed) = (open_tab("/?cuts=hhg"), open_tab("/?cuts=hhg"))
  for command in commands {
    pressed.press(command.keys)
    held.key_down(command.keys)
    held.key_repeat(command.keys)
    held.key_up(command.keys)
    expect held.screen() == pressed.screen()
  }
}

test "a key that's pressed with Ctrl or Alt is no shortcut" {
  tab = open_tab("/?cuts=hh")
  tab.press("3")
  for key in ["ctrl+c", "ctrl+z", "alt+h"] {
    tab.press(key)
    expect tab.texts(css(".motif[aria-pressed=true] b")) == ["Give"]
    expect tab.address() == "/?cuts=hh" and tab.count(css(".hint")) == 0
  }

  tab.press("c")
  expect tab.address() == "/?cuts=hhg"
}
