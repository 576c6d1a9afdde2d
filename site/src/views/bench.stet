// The cutter's table, with the paper and the controls for cutting it.
import ../game
import ../paper/design { cut_count }
import ../story/calendar
import ./chooser { Chooser }
import ./finale { Finale }
import ./paper { MotifIcon, Paper }
import ./scissors { Scissors }
import ./second_thoughts { SecondThoughts }
import ./welcome { Welcome }

pub view Bench() {
  <section id="bench" class="bench" tabindex="-1" aria-label="The cutting table">
    <header>
      <h1>"One Cut, Four Windows"</h1>
      <Chooser/>
      <p class="date" role="status">{heading(game.current.cuts.size)}</p>
      <CutsSoFar/>
    </header>
    <div class="table">
      if game.current.cuts.is_empty() { <Welcome/> }
      <Paper design={game.current} traced={game.traced}/>
    </div>
    if game.current.is_finished() { <Finale/> } else { <Scissors/> }
    <SecondThoughts/>
  </section>
}

fn heading(cuts_made: Size) -> Text {
  day = calendar.day_names.get(cuts_made) else return "New Year’s Eve"
  "Cut {cuts_made + 1} of {cut_count} · {day}"
}

view CutsSoFar() {
  <ol class="cuts" aria-label="Your cuts">
    for i in 0..cut_count {
      <li>
        if game.current.cuts.get(i) is some(motif) {
          <MotifIcon motif={motif}/>
          <span class="sr-only">{motif.meaning}</span>
        } else {
          "{i + 1}"
        }
      </li>
    }
  </ol>
}
