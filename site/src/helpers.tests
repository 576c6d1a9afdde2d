import test_tabs { BoundingBox, BrowserTab, css, open_blank_tab, wait }
import ./paper/design { Design }
import ./paper/motif { Motif }
import ./story/opening { Opening }
import ./story/tale

pub fn design_of(code: Str) -> Design { Design.from_code(code) else panic("the code is valid") }

pub fn every_design(cuts: Int) -> List<Design> {
  var designs: List<Design> = [Design()]
  for _ in 0..cuts {
    designs = designs.flat_map(design => Motif.all.map(motif => design.with_cut(motif)))
  }

  designs
}

// A separate model of the story, written while the puzzle was designed, found these.
pub const happy_codes: List<Text> = [
  "swswgh", "swswhs", "swswhw", "swswhh", "swgwgh", "swgwhs", "swgwhw", "swgwhh", "sggswh",
  "sgggwh", "wswswh", "wswgwh", "gswswh", "gswgwh", "ggwhhw", "ghhswh", "ghhgwh", "hhgswh",
  "hhggwh",
]

pub fn winning_codes(opening: Opening) -> List<Text> {
  every_design(6)
    .filter(design => tale.courtyard_now(opening, design).is_all_happy())
    .map(design => design.code())
}

// The four quarter turns, each with its mirror image. A wedge that's drawn in all of them makes a
// symmetrical design.
pub const eight_ways: List<Text> = [
  "matrix(1 0 0 1 0 0)", "matrix(-1 0 0 1 0 0)",
  "matrix(0 1 -1 0 0 0)", "matrix(0 1 1 0 0 0)",
  "matrix(-1 0 0 -1 0 0)", "matrix(1 0 0 -1 0 0)",
  "matrix(0 -1 1 0 0 0)", "matrix(0 -1 -1 0 0 0)",
]

// Where the page draws the design.
pub const papers: List<Text> = [
  ".paper",
  ".shen .decoration",
  ".duoduo .decoration",
  ".gaos .decoration",
  ".xiaoman .decoration",
]

pub fn open_by_touch(address: Str, width: Int, height: Int) -> BrowserTab {
  tab = open_blank_tab()
  tab.add_touch_screen()
  tab.resize(width, height)
  tab.visit(address)
  tab
}

pub fn cut(tab: BrowserTab, code: Str) {
  for motif in design_of(code).cuts {
    tab.click(motif.meaning)
    tab.click("Cut and unfold")
  }
}

// Makes the cuts that are left, and waits until all of the verdict can be seen and pressed.
pub fn finish(tab: BrowserTab, code: Str) {
  cut(tab, code)
  wait(2s)
}

pub fn paper_label(tab: BrowserTab) -> Text? { tab.attribute(css(".paper"), "aria-label") }

pub fn has_blank_paper(tab: BrowserTab) -> Bool {
  paper_label(tab) == "Folded red paper, with no motifs yet"
}

pub fn open_list(tab: BrowserTab) { tab.click(css("#opening")) }

pub fn pick(tab: BrowserTab, opening: Opening) {
  open_list(tab)
  tab.click(css(".chooser b", text: opening.title))
}

pub fn best_results(tab: BrowserTab) -> List<Text> {
  open_list(tab)
  results = tab.texts(css(".chooser .result"))
  tab.press("escape")
  results
}

pub fn cut_button(tab: BrowserTab) -> BoundingBox { tab.bounding_box(css(".scissors .primary")) }

pub fn is_within_width(box: BoundingBox, width: Int) -> Bool {
  box.x >= 0.0 and box.x + box.width <= F64(width)
}

pub fn is_on_screen(box: BoundingBox, width: Int, height: Int) -> Bool {
  is_within_width(box, width) and box.y >= 0.0 and box.y + box.height <= F64(height)
}
