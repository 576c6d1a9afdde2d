// The motifs to choose from, and the button that cuts one.
import icons { Icon }
import ../game
import ../paper/motif { Motif }
import ./moves
import ./paper { MotifIcon }

pub view Scissors() {
  <div class="scissors">
    <div class="motifs" role="group" aria-label="Motifs">
      for motif in Motif.all { <MotifButton motif={motif}/> }
    </div>
    <button
      id="cut"
      class="primary"
      disabled={game.traced is none}
      on.click={moves.cut_and_unfold()}
    >
      <Icon name={icons.scissors}/>
      if game.traced is none { "Choose a motif to trace" } else { "Cut and unfold" }
    </button>
  </div>
}

view MotifButton(motif: Motif) {
  <button
    id="motif-{motif.name}"
    class="plain motif"
    aria-label={motif.meaning}
    aria-pressed={game.traced == motif}
    on.click={game.trace_motif(motif)}
  >
    <MotifIcon motif={motif}/>
    <b>{motif.meaning}</b>
    <small>{motif.shape}</small>
  </button>
}
