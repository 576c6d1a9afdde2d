import test_tabs { BrowserTab, css, open_tab }
import ../art/scenes { scene }
import ../helpers { cut, design_of, has_blank_paper }
import ../paper/sheet
import ../story/episode { Episode }

with test_tabs

test "a tracing shows four readings of one motif, and changes nothing" {
  tab = open_tab("/")
  tab.click("Give")
  expect tab.texts(css(".intention")) == [
    "If you cut this: He pours a whole sack of millet along the windowsill.",
    "If you cut this: She’ll give the bird to whoever is asking, or else give it a name.",
    "If you cut this: They give away the last of their dumplings in the street.",
    "If you cut this: She offers her scooter to any neighbor with things to deliver.",
  ]
  expect tab.texts(css(".mood")) == ["Troubled", "Troubled", "Troubled", "Troubled"]
  expect tab.is_visible("Cut 1 of 6 · Sweeping Day")
}

test "on the second day, a tracing is read through the troubles that the first day left" {
  tab = open_tab("/?cuts=g")
  tab.click("Speak up")
  expect tab.texts(css(".house .problem")) == [
    "His room is full of the wrong birds, and a hungry crowd has come to stare.",
    "She calls the bird General Sesame, and won’t think about where he used to live.",
    "Three hundred orders, short tempers, and nobody with wheels to deliver them.",
    "She has no fare home. Her boss owes her three months, and fires those who ask.",
  ]
  expect tab.texts(css(".intention")) == [
    "If you cut this: He uses the voice that once silenced sixty schoolboys.",
    "If you cut this: She tells the General that he is hers forever.",
    "If you cut this: They shout for a rider who is out of work.",
    "If you cut this: She asks her boss for her wages, in front of everyone.",
  ]
}

test "one cut has different results, and a neighbor's part in them is marked" {
  tab = open_tab("/")
  cut(tab, "g")
  expect tab.texts(css(".mood")) == ["Wretched", "Wretched", "Hopeful", "Troubled"]
  expect tab.count(css(".house .spill")) == 0

  cut(tab, "g")
  expect tab.is_visible("Cut 3 of 6 · Stewing Day")
  expect tab.texts(css(".mood")) == ["Wretched", "Wretched", "Nearly there", "Hopeful"]
  expect tab.count(css(".house.gaos .lit")) == 3
  expect tab.texts(css(".house.shen .episode"))
    == ["Guests are guests, so he feeds them. They send for their relatives."]
  expect tab.texts(css(".house.xiaoman .spill.gaos"))
    == ["She rides all day for the Gaos, who pay her on the spot."]
  expect tab.has_text(css(".house.xiaoman .problem"), "the trains are sold out")
}

test "The Big Order begins with blank paper and its own moods, and goes on from them" {
  tab = open_tab("/?opening=order")
  expect has_blank_paper(tab)
  expect tab.texts(css(".mood")) == ["Hopeful", "Troubled", "Hopeful", "Wretched"]
  cut(tab, "g")
  expect tab.texts(css(".mood")) == ["Nearly there", "Hopeful", "Nearly there", "Hopeful"]
  expect tab.address() == "/?opening=order&cuts=g"
}

test "the better a household's mood, the more of its lanterns are lit" {
  tab = open_tab("/?cuts=swsss")
  houses = ["shen", "duoduo", "gaos", "xiaoman"]
  expect houses.map(house => tab.count(css(".house.{house} .lit"))) == [3, 4, 0, 2]
}

test "after Wait and Speak up, both windows tell of the mynah's return" {
  tab = open_tab("/?cuts=ws")
  expect tab.texts(css(".house.shen .spill.duoduo"))
    == ["“Have you eaten?” replies the box in Duoduo’s arms."]
  expect tab.texts(css(".house.duoduo .spill.shen"))
    == ["“Mine,” says Teacher Shen, and has to sit down."]
  expect tab.count(css(".house .spill")) == 2
}

fn expect_episode(tab: BrowserTab, place: Str, episode: Episode) {
  expect tab.texts(css("{place} .episode")) == ["{episode.deed} {episode.outcome}"]
  if episode.neighbor is some(neighbor) {
    expect tab.texts(css("{place} .spill.{neighbor.name}")) == ["{episode.outcome}"]
  } else {
    expect tab.count(css("{place} .spill")) == 0
  }
}

test "each day, a window does what its tracing said, and the tale so far keeps the same words" {
  set_time_limit(120s)
  told = tale.days(:mynah, design_of(each("wswswh", "ggwhhw", "shghsg")))
  tab = open_tab("/")
  for day in told {
    tab.click(day.motif.meaning)
    expect tab.texts(css(".intention"))
      == Household.all.map(household => "If you cut this: {day.episode(household).deed}")
    expect tab.texts(css(".house .problem"))
      == Household.all.map(household => "{day.before.plight(household).situation().problem}")
    expect tab.count(css(".house .episode")) == 0

    tab.click("Cut and unfold")
    for household in Household.all {
      house = ".house.{household.name}"
      now = day.after.plight(household).situation()
      expect_episode(tab, house, day.episode(household))
      expect tab.texts(css("{house} .mood")) == ["{now.mood.label}"]
      expect tab.attribute(css("{house} .picture"), "data-title") == "{now.ending_title}"
    }
  }

  for i, day in told {
    for household in Household.all {
      expect_episode(tab, ".day:nth-child({i + 1}) .part.{household.name}", day.episode(household))
    }
  }
}

test "the endings come with the sixth cut" {
  tab = open_tab("/")
  cut(tab, "hhhhh")
  expect tab.count(css(".ending")) == 0
  cut(tab, "s")
  expect tab.is_visible("New Year’s Eve")
  expect tab.has_text(css(".house.gaos .ending"), "No evil spirit comes near the lane this year.")
  expect tab.texts(css(".ending h3"))
    == ["The Old House", "The Box Under the Bed", "Louder Than Firecrackers", "Sold Out"]
}

test "each window has its own household's picture, and the same decoration" {
  tab = open_tab("/?cuts=hhhhhs")
  pictures = [
    ("shen", "The Old House"),
    ("duoduo", "The Box Under the Bed"),
    ("gaos", "Louder Than Firecrackers"),
    ("xiaoman", "Sold Out"),
  ]
  for (house, title) in pictures {
    expect tab.attribute(css(".house.{house} .picture"), "data-title") == title
    expect tab.count(css(".house.{house} .layer")) == 8
    drawn = tab.attribute(css(".house.{house} .layer:last-child"), "d")
    expect drawn == sheet.wedge(design_of("hhhhhs"))
  }
}

// A picture's title doesn't show that the right pieces were drawn under it.
test "each window draws the pieces of its own ending" {
  set_time_limit(120s)
  tab = open_tab("/?cuts=swgwhg")
  end = tale.courtyard_now(:mynah, design_of("swgwhg"))
  for household in Household.all {
    group = ".house.{household.name} .picture > g"
    pieces = scene(end.plight(household))
    expect tab.count(css(group)) == pieces.size
    for i, piece in pieces {
      expect tab.attribute(css("{group}:nth-child({i + 1})"), "transform") == piece.transform
      expect tab.attribute(css("{group}:nth-child({i + 1}) > :first-child"), "d")
        == piece.cutout.paper
    }
  }
}

test "a tracing remembers the cuts that are on the sheet, and none that were taken back" {
  tab = open_tab("/?cuts=hsh")
  tab.click("Speak up")
  again = "She rings Ma again, who can hear the station behind her."
  expect tab.texts(css(".xiaoman .intention")) == ["If you cut this: {again}"]
  tab.click("Cut and unfold")
  expect tab.has_text(css(".house.xiaoman .episode"), again)

  words = tab.screen()
  tab.reload()
  expect tab.screen() == words

  for _ in 0..3 { tab.click("Take back") }
  tab.click("Speak up")
  expect tab.texts(css(".xiaoman .intention"))
    == ["If you cut this: She rings Ma, and tells her the truth."]
}

test "a tracing remembers the prologue, as its cut does" {
  tab = open_tab("/?opening=week&cuts=h")
  again = "He takes the long road to the old house again."
  tab.click("Go home")
  expect tab.texts(css(".shen .intention")) == ["If you cut this: {again}"]
  tab.click("Cut and unfold")
  expect tab.has_text(css(".house.shen .episode"), again)
  expect tab.has_text(css(".day:last-child .part.shen"), again)
}
