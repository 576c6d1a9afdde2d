import test_tabs { css, open_tab }
import ../helpers { design_of }
import ../paper/folds { layers }
import ../paper/sheet

with test_tabs

test "the verdict counts the happy windows" {
  (code, verdict, fireworks) = each(
    ("hhhhhs", "No happy windows", 0),
    ("swgwhg", "Two happy windows", 6),
    ("swgwwh", "Three happy windows", 9),
    ("gghwww", "One happy window", 3),
    ("hhgswh", "Four happy windows", 12),
  )
  tab = open_tab("/?cuts={code}")
  expect tab.texts(css("#verdict")) == [verdict]
  expect tab.count(css(".fireworks svg")) == fireworks
}

test "the verdict has a remark to suit it" {
  (code, remark) = each(
    ("hhhhhs", "It’s a lovely design, at least. There is plenty more paper."),
    ("swgwwh", "So close. They all keep glancing over at the fourth."),
    ("hhgswh", "One design, and room in it for everyone. Happy New Year!"),
  )
  expect open_tab("/?cuts={code}").texts(css("#verdict + p")) == [remark]
}

test "a verdict of four offers the first other opening that isn't won, and no other verdict does" {
  (query, won, offer) = each(
    ("cuts=hhgswh", "", "Try The Big Order next"),
    ("opening=week&cuts=whhswh", "", "Try The Lost Mynah next"),
    ("opening=week&cuts=whhswh", `"hhgswh", "order:swghhw"`, "Try The Last Train next"),
    ("opening=week&cuts=whhswh", `"hhgswh", "order:swghhw", "train:ghhgwh"`, ""),
    ("cuts=swgwwh", "", ""),
  )
  tab = open_tab("/?{query}")
  tab.store(:local, "album", "\{\"codes\": [{won}]\}")
  expect tab.texts(css(".offer")).join("") == offer
}

test "the saved file has the design, once for each layer" {
  tab = open_tab("/?cuts=hhgswh")
  tab.click("Save the design")
  [file] = tab.downloads() else panic("one file is saved")
  expect file.name == "four-windows-hhgswh.svg"
  svg = file.text()
  expect svg.split_text(sheet.wedge(design_of("hhgswh"))).list().size == 9
  expect layers.all(layer => svg.contains(layer.transform()))
  expect svg == printable.svg_file(design_of("hhgswh"))
}

test "the same cuts end otherwise in another opening, but save the same file" {
  (order, mynah) = (open_tab("/?opening=order&cuts=hhgswh"), open_tab("/?cuts=hhgswh"))
  expect order.texts(css(".ending h3"))
    == ["Have You Eaten?", "Baba’s Night Off", "Shop to Let", "The Lamp at the Gate"]
  expect order.texts(css("#verdict")) == ["Two happy windows"]
  expect mynah.texts(css("#verdict")) == ["Four happy windows"]

  order.click("Save the design")
  mynah.click("Save the design")
  (file, other) = (order.downloads()[0], mynah.downloads()[0])
  expect file.name == other.name and file.text() == other.text()
}
