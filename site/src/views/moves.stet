// The player's moves, and where each leaves the focus. A move often disables or removes the button
// that made it, so the focus has to be given somewhere else. No other file does that.
import ../game
import ../paper/motif { Motif }
import ../story/opening { Opening }
import ./last_cut

pub fn cut_and_unfold() {
  motif = game.traced else return
  is_last = game.current.cuts_left() == 1
  if is_last { last_cut.begin() }
  game.cut()
  if is_last { Window.focus("verdict") } else { focus_motif(motif) }
}

// This is the button's. Z just calls `game.take_back`, and leaves the focus to `rescue_focus`.
pub fn take_back() {
  game.take_back()
  if not game.can_take_back { focus_first_motif() }
}

pub fn start_afresh() {
  game.keep_only(0)
  focus_first_motif()
}

pub fn choose_again(cuts_kept: Int) {
  game.keep_only(cuts_kept)
  Window.focus("bench")
}

pub fn choose_opening(opening: Opening) {
  if opening == game.opening { return }
  game.begin(opening)
  focus_first_motif()
}

// A shortcut or the browser's history can disable a button too, while it has the focus.
//
// This isn't enough for Take back and Fresh sheet, since it only acts if the disabled button has
// the focus. A button can be pressed without getting it, as it is by a click in Safari.
task rescue_focus {
  restart on game.attempt, game.traced

  await next_draw()
  if Window.find("#bench button:disabled", "").any(((_, has_focus)) => has_focus) {
    focus_first_motif()
  }
}

fn focus_first_motif() { focus_motif(Motif.all[0]) }

fn focus_motif(motif: Motif) { Window.focus("motif-{motif.name}") }
