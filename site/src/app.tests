import test_tabs { css, open_tab, role, wait }
import ./helpers { cut, design_of, has_blank_paper, paper_label, papers }
import ./paper/sheet

with test_tabs

test "all eight layers have the six cuts, and there's no seventh" {
  tab = open_tab("/")
  expect tab.is_visible(role(:button, "Speak up"))
  cut(tab, "hgwssw")
  expect tab.count(css(".paper .layer")) == 8
  for layer in 1..=8 {
    drawn = tab.attribute(css(".paper .layer:nth-child({layer})"), "d")
    expect drawn == sheet.wedge(design_of("hgwssw"))
  }

  expect not tab.is_visible(role(:button, "Speak up"))
}

test "a tracing shows four readings of one motif, and changes nothing" {
  tab = open_tab("/")
  tab.click("Give")
  expect tab.texts(css(".intention")) == [
    "If you cut this: He pours a whole sack of millet along the windowsill.",
    "If you cut this: She’ll give the bird to whoever is asking, or else give it a name.",
    "If you cut this: They give away the last of their dumplings in the street.",
    "If you cut this: She offers her scooter to any neighbor with things to deliver.",
  ]
  expect tab.texts(css(".mood")) == ["Troubled", "Troubled", "Troubled", "Troubled"]
  expect tab.is_visible("Cut 1 of 6 · Sweeping Day")
}

test "one cut has different results, and a neighbor's part in them is marked" {
  tab = open_tab("/")
  cut(tab, "g")
  expect tab.texts(css(".mood")) == ["Wretched", "Wretched", "Hopeful", "Troubled"]
  expect tab.count(css(".house .spill")) == 0

  cut(tab, "g")
  expect tab.is_visible("Cut 3 of 6 · Stewing Day")
  expect tab.texts(css(".mood")) == ["Wretched", "Wretched", "Nearly there", "Hopeful"]
  expect tab.count(css(".house.gaos .lit")) == 3
  expect tab.texts(css(".house.shen .episode"))
    == ["Guests are guests, so he feeds them. They send for their relatives."]
  expect tab.texts(css(".house.xiaoman .spill.gaos"))
    == ["She rides all day for the Gaos, who pay her on the spot."]
  expect tab.has_text(css(".house.xiaoman .problem"), "the trains are sold out")
}

test "the better a household's mood, the more of its lanterns are lit" {
  tab = open_tab("/?cuts=swsss")
  houses = ["shen", "duoduo", "gaos", "xiaoman"]
  expect houses.map(house => tab.count(css(".house.{house} .lit"))) == [3, 4, 0, 2]
}

test "the endings come with the sixth cut" {
  tab = open_tab("/")
  cut(tab, "hhhhh")
  expect tab.count(css(".ending")) == 0
  cut(tab, "s")
  expect tab.is_visible("New Year’s Eve")
  expect tab.has_text(css(".house.gaos .ending"), "No evil spirit comes near the lane this year.")
  expect tab.texts(css(".ending h3"))
    == ["The Old House", "The Box Under the Bed", "Louder Than Firecrackers", "Sold Out"]
}

test "each window has its own household's picture, and the same decoration" {
  tab = open_tab("/?cuts=hhhhhs")
  pictures = [
    ("shen", "The Old House"),
    ("duoduo", "The Box Under the Bed"),
    ("gaos", "Louder Than Firecrackers"),
    ("xiaoman", "Sold Out"),
  ]
  for (house, title) in pictures {
    expect tab.attribute(css(".house.{house} .picture"), "data-title") == title
    expect tab.count(css(".house.{house} .layer")) == 8
    drawn = tab.attribute(css(".house.{house} .layer:last-child"), "d")
    expect drawn == sheet.wedge(design_of("hhhhhs"))
  }
}

test "the tale so far has each day as it was, and any day can be chosen again" {
  tab = open_tab("/?cuts=swg")
  expect tab.texts(css(".day h3")) == ["Sweeping Day Speak up", "Tofu Day Wait", "Stewing Day Give"]
  expect tab.texts(css(".part.gaos h4 small")) == ["Wretched", "Hopeful", "Nearly there"]
  expect tab.texts(css(".day:first-child .part.xiaoman p")) == [
    "She asks her boss for her wages, in front of everyone. He fires her, in front of everyone.",
  ]
  expect tab.count(css(".day:last-child .spill")) == 4

  tab.click("Choose again on Tofu Day")
  expect tab.texts(css(".day h3")) == ["Sweeping Day Speak up"]
  expect tab.is_visible("Cut 2 of 6 · Tofu Day")
}

test "the whole game can be played by keys" {
  tab = open_tab("/")
  for key in ["c", "z", "4", "c", "c", "4", "c", "3", "c", "1", "c", "2", "c", "4", "c", "1", "c"] {
    tab.press(key)
  }

  expect tab.address() == "/?cuts=hhgswh"
  expect tab.is_focused(css("#verdict"))
}

test "the page survives random use" {
  set_time_limit(120s)
  open_tab("/?cuts=swgw").run_random_steps(60)
}

// On the table it's the style sheet that places the layers, so that they can be animated.
test "on the table and in each window, eight wedges balance about the paper's middle" {
  tab = open_tab("/")
  cut(tab, "s")
  wait(3s)
  for place in papers {
    paper = tab.bounding_box(css(place))
    var middles = List<(F64, F64)>()
    for layer in 1..=8 {
      box = tab.bounding_box(css("{place} .layer:nth-child({layer})"))
      x = box.x - paper.x + (box.width - paper.width) / 2.0
      y = box.y - paper.y + (box.height - paper.height) / 2.0
      middles.push((x, y))
    }

    for (x, y) in middles {
      expect middles.count(mirrored => (mirrored.0 + x).hypot(mirrored.1 - y) < 1.0) == 1
      expect middles.count(turned => (turned.0 + y).hypot(turned.1 - x) < 1.0) == 1
    }
  }
}
