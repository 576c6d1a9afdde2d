// The cutter's table, with the paper and the controls for cutting it.
import icons { Icon }
import ../game
import ../paper/motif { Motif }
import ./paper { MotifIcon, Paper }

pub view Bench() {
  <section class="bench" aria-label="The cutting table">
    <Paper design={game.current} traced={game.traced}/>
    if not game.current.is_finished() { <Scissors/> }
  </section>
}

view Scissors() {
  <div class="scissors">
    <div class="motifs" role="group" aria-label="Motifs">
      for motif in Motif.all { <MotifButton motif={motif}/> }
    </div>
    <button class="primary" disabled={game.traced is none} on.click={game.cut()}>
      <Icon name={icons.scissors}/>
      "Cut and unfold"
    </button>
  </div>
}

view MotifButton(motif: Motif) {
  <button
    class="plain motif"
    aria-label={motif.meaning}
    aria-pressed={game.traced == motif}
    on.click={game.trace_motif(motif)}
  >
    <MotifIcon motif={motif}/>
    <b>{motif.meaning}</b>
    <small>{motif.shape}</small>
  </button>
}
