// Every day so far, with the four households side by side, so that the player can see where it went
// wrong.
import ../game
import ../story/calendar
import ../story/household { Household }
import ../story/tale { Day }
import ./house { EpisodeText }
import ./paper { MotifIcon }

pub view Chronicle() {
  <section class="chapter" aria-label="The tale so far">
    <h2>"The tale so far"</h2>
    if game.days.is_empty() {
      <p>"Nothing has happened yet. Each cut will add a day here."</p>
    } else {
      <p>
        "Colored lines are a neighbor’s doing. All four act at once, so each meets the others as they were before the cut."
      </p>
    }
    <ol>
      for number, day in game.days key number { <DayEntry number={number} day={day}/> }
    </ol>
  </section>
}

view DayEntry(number: Size, day: Day) {
  fn cut_again() {
    game.keep_only(number)
    Window.focus("bench")
  }

  name = calendar.day_names[number]

  <li class="day">
    <header>
      <MotifIcon motif={day.motif}/>
      <h3><small>"{name} "</small>{day.motif.meaning}</h3>
      <button class="link" aria-label="Choose again on {name}" on.click={cut_again()}>
        "Choose again"
      </button>
    </header>
    for household in Household.all {
      <div class="part {household.name}">
        <h4>
          "{household.title} " <small>{day.after.plight(household).situation().mood.label}</small>
        </h4>
        <EpisodeText day={day} household={household}/>
      </div>
    }
  </li>
}
