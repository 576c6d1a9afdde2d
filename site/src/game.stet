// The state of play. The opening and the design live in the address, so a reload keeps them, Back
// takes back a move, and any design can be shared as a link.
import router
import storage
import ./paper/design { Design }
import ./paper/motif { Motif }
import ./story/album { Album }
import ./story/attempt { Attempt }
import ./story/opening { Opening }
import ./story/tale

pub live attempt = Attempt.from_address(router.query("opening"), router.query("cuts") else "")
pub live opening = @attempt.opening
pub live current = @attempt.design
pub live days = tale.days(@opening, @current)
pub live courtyard = tale.latest(@opening, @days)

live saved_album = storage.slot("album", Album {})
pub live album = @saved_album.value
pub live endings_found = @album.endings()

// A tracing belongs to the attempt that it was drawn on. The browser's history can leave that
// attempt and return to it, but never carries the tracing to another.
data Tracing { on: Attempt, motif: Motif }

var tracing: Tracing? = none

// The motif that's drawn on the paper, but isn't cut yet.
pub live traced: Motif? = if @tracing?.on == @attempt { @tracing?.motif } else { none }

// A hint is for one attempt, so the next is never given away unasked.
var hinted: Attempt? = none
pub live wants_hint = @hinted == @attempt

pub fn toggle_hint() {
  @hinted = if @wants_hint { none } else { @attempt }
}

pub fn trace_motif(motif: Motif) {
  if not @current.is_finished() { @tracing = Tracing { on: @attempt, motif } }
}

pub fn cut() {
  motif = @traced else return
  next = Attempt { ..@attempt, design: @current.with_cut(motif) }
  if next.design.is_finished() { @saved_album.change(it => it.add(next)) }
  show(next)
}

pub fn keep_only(cuts: Int) {
  if cuts < @current.cuts.size { show(Attempt { ..@attempt, design: @current.first(cuts) }) }
}

pub live can_take_back = @traced is not none or not @current.cuts.is_empty()

// This undoes the latest thing that the player did, which may only be a tracing.
pub fn take_back() {
  if @traced is none { keep_only(max(0, @current.cuts.size - 1)) } else { @tracing = none }
}

pub fn begin(chosen: Opening) { show(Attempt { opening: chosen, design: Design() }) }

fn show(next: Attempt) {
  @tracing = none
  @hinted = none
  router.step(next.address())
}
