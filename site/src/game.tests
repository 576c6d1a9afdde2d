import random
import test_tabs { BrowserTab, css, open_tab }
import ./helpers { pick }

with test_tabs

type Step =
  | choose(Motif)
  | cut
  | choose_and_cut(Motif)
  | take_back
  | fresh_sheet
  | back
  | reload
  | open(Opening)

type Model {
  opening: Opening = :mynah,
  cuts: List<Motif>,
  earlier: List<(Opening, List<Motif>)> = [],  // Where the browser's Back button leads.
  tracing: Motif? = none,
  traced_on: (Opening, List<Motif>) = (:mynah, []),
}

// A tracing only counts on the design that it was drawn on, and in the same opening.
fn Model.traced(self) -> Motif? {
  if @traced_on == (@opening, @cuts) { @tracing } else { none }
}

fn Model.show(edit self, take cuts: List<Motif>) {
  @earlier.push((@opening, replace(edit @cuts, cuts)))
  @tracing = none
}

// Takes a step both on the page and in the model.
fn Model.play(edit self, tab: BrowserTab, step: Step) {
  match step {
    :choose(motif) => {
      tab.press("{Int(motif) + 1}")
      if @cuts.size < 6 {
        @tracing = motif
        @traced_on = (@opening, @cuts)
      }
    }
    :cut => {
      tab.press("c")
      if @traced() is some(motif) { @show(@cuts + [motif]) }
    }
    :choose_and_cut(motif) => {
      @play(tab, :choose(motif))
      @play(tab, :cut)
    }
    :take_back => {
      tab.press("z")
      if @traced() is none and not @cuts.is_empty() { @show(@cuts[..@cuts.size - 1]) }
      @tracing = none
    }
    :fresh_sheet => if not @cuts.is_empty() {
      tab.click("Fresh sheet")
      @show([])
    }
    :back => if @earlier.pop() is some((opening, cuts)) {
      tab.back()
      @opening = opening
      @cuts = cuts
    }
    :reload => {
      tab.reload()
      @tracing = none
    }
    :open(opening) => {
      pick(tab, opening)
      if opening != @opening {
        @show([])
        @opening = opening
      }
    }
  }
}

fn expect_agreement(steps: [Step]) {
  tab = open_tab("/?cuts=swg")
  var model = Model { cuts: [:speak, :wait, :give] }
  for step in steps {
    model.play(tab, step)
    named = if model.opening == :mynah { "" } else { "opening={model.opening.name}&" }
    expect tab.address() == "/?{named}cuts={model.cuts.map(motif => "{motif.letter}").join("")}"
    expect tab.texts(css("#opening")) == ["{model.opening.title}"]
    expect tab.count(css(".day")) == model.cuts.size
    for motif in Motif.all {
      expect (tab.count(css("#motif-{motif.name}[aria-pressed=true]")) == 1)
        == (model.traced() == motif)
    }
  }
}

// These run in Chromium, where a few long walks cost far less than hundreds of generated ones.
test "the controls agree with a plain list of cuts" {
  set_time_limit(120s)
  var dice = random.new(each(1, 2, 3)), steps = List<Step>()
  for _ in 0..40 {
    steps.push(step_for(dice.below(16), Motif.all[dice.below(4)]))
  }

  expect_agreement(steps)
}

test "the controls agree with the list as the opening changes too" {
  set_time_limit(120s)
  var dice = random.new(each(4, 5)), steps = List<Step>()
  for _ in 0..40 {
    step = step_for(dice.below(13), Motif.all[dice.below(4)])
    steps.push(if dice.below(4) == 0 { :open(Opening.all[dice.below(4)]) } else { step })
  }

  expect_agreement(steps)
}

table step_for(roll: Int, motif: Motif) -> Step {
  0..=2 | _ => :choose(motif)
  3..=4 | _ => :cut
  5..=6 | _ => :take_back
  7..=8 | _ => :back
  9     | _ => :fresh_sheet
  10    | _ => :reload
  _     | _ => :choose_and_cut(motif)
}

test "nothing is cut after the sixth cut, or taken back from a fresh sheet" {
  again = Step.choose_and_cut(:home)
  expect_agreement([again, again, again, again, :take_back, :fresh_sheet, :take_back, :back])
}

test "Back never moves a tracing to another design, and finds it again on its own" {
  expect_agreement([:choose_and_cut(:home), :take_back, :choose(:wait), :back, :cut, :back, :cut])
}
