import test_tabs { BrowserTab, css, open_tab, role, wait }
import ../helpers { cut, design_of, eight_ways, papers }
import ../paper/geometry

with test_tabs

fn drawn(tab: BrowserTab, selector: Str) -> Text {
  tab.attribute(css(selector), "d") else panic("it's a path")
}

fn expect_design_everywhere(tab: BrowserTab, code: Str) {
  wedge = sheet.wedge(design_of(code))
  for paper in papers {
    expect tab.count(css("{paper} .layer")) == 8
    for way in eight_ways {
      expect drawn(tab, "{paper} .layer[fill-rule=evenodd][transform='{way}']") == wedge
    }
  }
}

test "all eight layers have the six cuts, and there's no seventh" {
  tab = open_tab("/")
  expect tab.is_visible(role(:button, "Speak up"))
  cut(tab, "hgwssw")
  expect tab.count(css(".paper .layer")) == 8
  for layer in 1..=8 {
    drawn = tab.attribute(css(".paper .layer:nth-child({layer})"), "d")
    expect drawn == sheet.wedge(design_of("hgwssw"))
  }

  expect not tab.is_visible(role(:button, "Speak up"))
}

test "the table and all four windows have the design eight ways round, as it changes" {
  set_time_limit(120s)
  tab = open_tab("/?cuts=hgwss")
  expect_design_everywhere(tab, "hgwss")
  tab.click("Give")
  expect_design_everywhere(tab, "hgwss")
  tab.click("Cut and unfold")
  expect_design_everywhere(tab, "hgwssg")
  tab.click("Choose again on Stewing Day")
  expect_design_everywhere(tab, "hg")
}

// On the table it's the style sheet that places the layers, so that they can be animated.
test "on the table and in each window, eight wedges balance about the paper's middle" {
  tab = open_tab("/")
  cut(tab, "s")
  wait(3s)
  for place in papers {
    paper = tab.bounding_box(css(place))
    var middles = List<(F64, F64)>()
    for layer in 1..=8 {
      box = tab.bounding_box(css("{place} .layer:nth-child({layer})"))
      x = box.x - paper.x + (box.width - paper.width) / 2.0
      y = box.y - paper.y + (box.height - paper.height) / 2.0
      middles.push((x, y))
    }

    for (x, y) in middles {
      expect middles.count(mirrored => (mirrored.0 + x).hypot(mirrored.1 - y) < 1.0) == 1
      expect middles.count(turned => (turned.0 + y).hypot(turned.1 - x) < 1.0) == 1
    }
  }
}

// Between them, these designs try every motif in every frame.
test "what's traced is what gets cut, and what falls away" {
  set_time_limit(120s)
  tab = open_tab("/")
  for frame, motif in design_of(each("swghsw", "wghswg", "ghswgh", "hswghs")).cuts {
    before = drawn(tab, ".paper .layer:first-child")
    tab.click(motif.meaning)
    chalk = drawn(tab, ".chalk")
    expect sheet.shapes_in(chalk)[frame] == motif.shape

    tab.click("Cut and unfold")
    expect drawn(tab, ".paper .layer:first-child") == "{before} {chalk}"
    expect drawn(tab, ".offcut") == chalk
    expect tab.count(css(".chalk")) == 0
  }
}

test "a second tracing replaces the first" {
  tab = open_tab("/?cuts=s")
  tab.click("Wait")
  tab.click("Give")
  expect sheet.shapes_in(drawn(tab, ".chalk")) == ["", "carp", "", "", "", ""]
  expect tab.texts(css(".motif[aria-pressed=true] b")) == ["Give"]
  tab.click("Cut and unfold")
  expect sheet.shapes_in(drawn(tab, ".paper .layer:first-child"))
    == ["magpies", "carp", "", "", "", ""]
}

// An icon is a half of a motif, and then its mirror image.
fn icon_shape(tab: BrowserTab, selector: Str) -> Text {
  both = geometry.rings(drawn(tab, "{selector} path"))
  (right, left) = (both[..both.size / 2], both[both.size / 2..])
  expect left.flat_map(ring => ring.corners.map(corner => (-corner.x, corner.y)))
    == right.flat_map(ring => ring.corners.map(corner => (corner.x, corner.y)))
  patterns.shape_of(right)
}

test "every icon is of the motif that it stands for" {
  set_time_limit(120s)
  tab = open_tab("/?cuts=hgwsg")
  buttons = [
    ("Speak up", "magpies"), ("Wait", "plum blossom"), ("Give", "carp"), ("Go home", "lantern"),
  ]
  for (meaning, shape) in buttons {
    button = ".motif[aria-label='{meaning}']"
    expect tab.texts(css("{button} small")) == [shape]
    expect icon_shape(tab, button) == shape
    tab.click(meaning)
    expect icon_shape(tab, ".gaos .intention") == shape
  }

  tab.click("Cut and unfold")
  for i, shape in ["lantern", "carp", "plum blossom", "magpies", "carp", "lantern"] {
    expect icon_shape(tab, ".cuts li:nth-child({i + 1})") == shape
    expect icon_shape(tab, ".day:nth-child({i + 1}) .motif-icon") == shape
    expect icon_shape(tab, ".album .motif-icon:nth-child({i + 1})") == shape
  }
}
