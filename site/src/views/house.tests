import test_tabs { BrowserTab, css, open_tab }
import ../art/scenes { scene }
import ../helpers { design_of }

with test_tabs

test "on the second day, a tracing is read through the troubles that the first day left" {
  tab = open_tab("/?cuts=g")
  tab.click("Speak up")
  expect tab.texts(css(".house .problem")) == [
    "His room is full of the wrong birds, and a hungry crowd has come to stare.",
    "She calls the bird General Sesame, and won’t think about where he used to live.",
    "Three hundred orders, short tempers, and nobody with wheels to deliver them.",
    "She has no fare home. Her boss owes her three months, and fires those who ask.",
  ]
  expect tab.texts(css(".intention")) == [
    "If you cut this: He uses the voice that once silenced sixty schoolboys.",
    "If you cut this: She tells the General that he is hers forever.",
    "If you cut this: They shout for a rider who is out of work.",
    "If you cut this: She asks her boss for her wages, in front of everyone.",
  ]
}

test "after Wait and Speak up, both windows tell of the mynah's return" {
  tab = open_tab("/?cuts=ws")
  expect tab.texts(css(".house.shen .spill.duoduo"))
    == ["“Have you eaten?” replies the box in Duoduo’s arms."]
  expect tab.texts(css(".house.duoduo .spill.shen"))
    == ["“Mine,” says Teacher Shen, and has to sit down."]
  expect tab.count(css(".house .spill")) == 2
}

fn expect_episode(tab: BrowserTab, place: Str, episode: tale.Episode) {
  expect tab.texts(css("{place} .episode")) == ["{episode.deed} {episode.outcome}"]
  if episode.neighbor is some(neighbor) {
    expect tab.texts(css("{place} .spill.{neighbor.name}")) == ["{episode.outcome}"]
  } else {
    expect tab.count(css("{place} .spill")) == 0
  }
}

test "each day, a window does what its tracing said, and the tale so far keeps the same words" {
  set_time_limit(120s)
  told = tale.days(:mynah, design_of(each("wswswh", "ggwhhw", "shghsg")))
  tab = open_tab("/")
  for day in told {
    tab.click(day.motif.meaning)
    expect tab.texts(css(".intention"))
      == Household.all.map(household => "If you cut this: {day.episode(household).deed}")
    expect tab.texts(css(".house .problem"))
      == Household.all.map(household => "{day.before.plight(household).situation().problem}")
    expect tab.count(css(".house .episode")) == 0

    tab.click("Cut and unfold")
    for household in Household.all {
      house = ".house.{household.name}"
      now = day.after.plight(household).situation()
      expect_episode(tab, house, day.episode(household))
      expect tab.texts(css("{house} .mood")) == ["{now.mood.label}"]
      expect tab.attribute(css("{house} .picture"), "data-title") == "{now.ending_title}"
    }
  }

  for i, day in told {
    for household in Household.all {
      expect_episode(tab, ".day:nth-child({i + 1}) .part.{household.name}", day.episode(household))
    }
  }
}

// A picture's title doesn't show that the right pieces were drawn under it.
test "each window draws the pieces of its own ending" {
  set_time_limit(120s)
  tab = open_tab("/?cuts=swgwhg")
  end = tale.courtyard_now(:mynah, design_of("swgwhg"))
  for household in Household.all {
    group = ".house.{household.name} .picture > g"
    pieces = scene(end.plight(household))
    expect tab.count(css(group)) == pieces.size
    for i, piece in pieces {
      expect tab.attribute(css("{group}:nth-child({i + 1})"), "transform") == piece.transform
      expect tab.attribute(css("{group}:nth-child({i + 1}) > :first-child"), "d")
        == piece.cutout.paper
    }
  }
}

test "a tracing remembers the cuts that are on the sheet, and none that were taken back" {
  tab = open_tab("/?cuts=hsh")
  tab.click("Speak up")
  again = "She rings Ma again, who can hear the station behind her."
  expect tab.texts(css(".xiaoman .intention")) == ["If you cut this: {again}"]
  tab.click("Cut and unfold")
  expect tab.has_text(css(".house.xiaoman .episode"), again)

  words = tab.screen()
  tab.reload()
  expect tab.screen() == words

  for _ in 0..3 { tab.click("Take back") }
  tab.click("Speak up")
  expect tab.texts(css(".xiaoman .intention"))
    == ["If you cut this: She rings Ma, and tells her the truth."]
}
