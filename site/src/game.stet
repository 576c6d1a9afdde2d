// The state of play. The design lives in the address, so a reload keeps it, Back takes back a
// move, and any design can be shared as a link.
import router
import storage
import ./paper/design { Design }
import ./paper/motif { Motif }
import ./story/album { Album }
import ./story/tale

pub live current = Design.from_code(router.query("cuts") else "") else Design()
pub live days = tale.days(:mynah, @current)
pub live courtyard = tale.latest(:mynah, @days)

live saved_album = storage.slot("album", Album {})
pub live endings_found = @saved_album.value.endings()

// A tracing belongs to the design that it was drawn on. The browser's history can leave that design
// and return to it, but never carries the tracing to another.
data Tracing { on: Design, motif: Motif }

var tracing: Tracing? = none

// The motif that's drawn on the paper, but isn't cut yet.
pub live traced: Motif? = if @tracing?.on == @current { @tracing?.motif } else { none }

// A hint is for one design, so the next is never given away unasked.
var hinted: Design? = none
pub live wants_hint = @hinted == @current

pub fn toggle_hint() {
  @hinted = if @wants_hint { none } else { @current }
}

pub fn trace_motif(motif: Motif) {
  if not @current.is_finished() { @tracing = Tracing { on: @current, motif } }
}

pub fn cut() {
  motif = @traced else return
  next = @current.with_cut(motif)
  if next.is_finished() { @saved_album.change(it => it.add(next)) }
  show(next)
}

pub fn keep_only(cuts: Int) {
  if cuts < @current.cuts.size { show(@current.first(cuts)) }
}

// This undoes the latest thing that the player did, which may only be a tracing.
pub fn take_back() {
  if @traced is none { keep_only(max(0, @current.cuts.size - 1)) } else { @tracing = none }
}

fn show(next: Design) {
  @tracing = none
  @hinted = none
  router.step("?cuts={next.code()}")
}
