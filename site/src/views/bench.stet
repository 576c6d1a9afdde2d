// The cutter's table, with the paper and the controls for cutting it.
import icons { Icon }
import ../game
import ../paper/design { cut_count }
import ../paper/motif { Motif }
import ../story/calendar
import ./chooser { Chooser }
import ./finale { Finale }
import ./moves
import ./paper { MotifIcon, Paper }
import ./second_thoughts { SecondThoughts }

pub view Bench() {
  <section id="bench" class="bench" tabindex="-1" aria-label="The cutting table">
    <header>
      <h1>"One Cut, Four Windows"</h1>
      <Chooser/>
      <p class="date" role="status">{heading(game.current.cuts.size)}</p>
      <CutsSoFar/>
    </header>
    <div class="table">
      if game.current.cuts.is_empty() { <Welcome/> }
      <Paper design={game.current} traced={game.traced}/>
    </div>
    if game.current.is_finished() { <Finale/> } else { <Scissors/> }
    <SecondThoughts/>
  </section>
}

fn heading(cuts_made: Size) -> Text {
  day = calendar.day_names.get(cuts_made) else return "New Year’s Eve"
  "Cut {cuts_made + 1} of {cut_count} · {day}"
}

view CutsSoFar() {
  <ol class="cuts" aria-label="Your cuts">
    for i in 0..cut_count {
      <li>
        if game.current.cuts.get(i) is some(motif) {
          <MotifIcon motif={motif}/>
          <span class="sr-only">{motif.meaning}</span>
        } else {
          "{i + 1}"
        }
      </li>
    }
  </ol>
}

view Welcome() {
  <div class="welcome">
    <p>"New Year is near."</p>
    <p>"You are cutting paper for four neighbors’ windows."</p>
    <p>"Whichever course you cut, all four households will take it."</p>
    <p><b>"Can six cuts make them all happy?"</b></p>
  </div>
}

view Scissors() {
  <div class="scissors">
    <div class="motifs" role="group" aria-label="Motifs">
      for motif in Motif.all { <MotifButton motif={motif}/> }
    </div>
    <button id="cut" class="primary" disabled={game.traced is none} on.click={moves.cut_and_unfold()}>
      <Icon name={icons.scissors}/>
      if game.traced is none { "Choose a motif to trace" } else { "Cut and unfold" }
    </button>
  </div>
}

view MotifButton(motif: Motif) {
  <button
    id="motif-{motif.name}"
    class="plain motif"
    aria-label={motif.meaning}
    aria-pressed={game.traced == motif}
    on.click={game.trace_motif(motif)}
  >
    <MotifIcon motif={motif}/>
    <b>{motif.meaning}</b>
    <small>{motif.shape}</small>
  </button>
}
