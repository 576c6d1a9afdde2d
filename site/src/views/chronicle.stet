// Every day so far, with the four households side by side, so that the player can see where it went
// wrong.
import ../game
import ../story/calendar
import ../story/courtyard { Courtyard }
import ../story/household { Household }
import ../story/opening { first_morning }
import ../story/prologue
import ../story/tale { Day }
import ./house { EpisodeText }
import ./moves
import ./paper { MotifIcon }

pub view Chronicle() {
  live has_prologue = Household.all.any(it => prologue.words(game.opening, it) is not none)

  <section class="chapter" aria-label="The tale so far">
    <h2>"The tale so far"</h2>
    if game.days.is_empty() {
      <p>
        if not @has_prologue { "Nothing has happened yet. " } "Each cut will add a day here."
      </p>
    } else {
      <p>
        "Colored lines are a neighbor’s doing. All four act at once, so each meets the others as they were before the cut."
      </p>
    }
    if @has_prologue { <Prologue/> }
    <ol>
      for number, day in game.days key number { <DayEntry number={number} day={day}/> }
    </ol>
  </section>
}

view Prologue() {
  <div class="prologue">
    <header><h3><small>"Prologue "</small>{game.opening.title}</h3></header>
    for household in Household.all {
      past = prologue.words(game.opening, household) else continue

      <Part household={household} now={first_morning(game.opening)}><p>{past}</p></Part>
    }
  </div>
}

view DayEntry(number: Size, day: Day) {
  name = calendar.day_names[number]

  <li class="day">
    <header>
      <MotifIcon motif={day.motif}/>
      <h3><small>"{name} "</small>{day.motif.meaning}</h3>
      <button
        class="link"
        aria-label="Choose again on {name}"
        on.click={moves.choose_again(number)}
      >
        "Choose again"
      </button>
    </header>
    for household in Household.all {
      <Part household={household} now={day.after}>
        <EpisodeText day={day} household={household}/>
      </Part>
    }
  </li>
}

view Part(household: Household, now: Courtyard, children: view()) {
  <div class="part {household.name}">
    <h4>"{household.title} " <small>{now.plight(household).situation().mood.label}</small></h4>
    children()
  </div>
}
