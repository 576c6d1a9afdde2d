// One household: its window, and its story so far.
import icons { Icon }
import ../game
import ../paper/motif { Motif }
import ../story/courtyard { Plight }
import ../story/household { Household, Mood, Situation }
import ../story/tale { Day }
import ./paper { Decoration, MotifIcon }
import ./picture { Picture }

pub view House(household: Household) {
  live plight = game.courtyard.plight(household)
  live situation = @plight.situation()

  <article class="house {household.name}" aria-label={household.title}>
    <header>
      <h2>{household.title}</h2>
      <MoodLanterns mood={@situation.mood}/>
    </header>
    <LitWindow plight={@plight}/>
    <div class="story" aria-live="polite">
      <span class="sr-only" key={game.attempt}>"{household.title}:"</span>
      if game.traced is some(motif) {
        <p class="problem">{@situation.problem}</p>
        <Intention household={household} motif={motif}/>
      } else if game.days.last() is some(day) {
        <News key={game.attempt} day={day} household={household} situation={@situation}/>
      } else {
        <p class="about">{household.about}</p>
        <p class="problem">{@situation.problem}</p>
      }
    </div>
  </article>
}

// On a phone, the houses have room for just their latest words, and the rest lies here below them.
pub view LowerWindows() {
  <section class="chapter lower-windows" aria-label="Through the windows">
    <h2>"Through the windows"</h2>
    for household in Household.all {
      plight = game.courtyard.plight(household)

      <div>
        <h3 class={household.name}>{household.title}</h3>
        <LitWindow plight={plight}/>
        if game.days.is_empty() { <p class="about">{household.about}</p> }
        <p>{plight.situation().problem}</p>
      </div>
    }
  </section>
}

view LitWindow(plight: Plight) {
  situation = plight.situation()

  <div class="window lamp-{situation.mood.name}">
    <div class="room"><Picture key={situation.ending_title} plight={plight}/></div>
    <div class="pane">
      if not game.current.cuts.is_empty() { <Decoration design={game.current}/> }
    </div>
  </div>
}

view MoodLanterns(mood: Mood) {
  <p class="mood">
    {mood.label}
    for lantern in 1..Mood.all.size { <i class.lit={lantern <= Int(mood)}></i> }
  </p>
}

// A tracing shows what the household would do, but not what would come of it.
view Intention(household: Household, motif: Motif) {
  deed = tale.next_day(game.opening, game.days, motif).episode(household).deed

  <p class="intention">
    <MotifIcon motif={motif}/>
    <span><b>"If you cut this: "</b>{deed}</span>
  </p>
}

view News(day: Day, household: Household, situation: Situation) {
  <div class="news">
    <EpisodeText day={day} household={household}/>
    if game.current.is_finished() {
      <div class="ending">
        <h3>{situation.ending_title}</h3>
        <p>{situation.ending}</p>
      </div>
    } else {
      <p class="problem">{situation.problem}</p>
    }
  </div>
}

pub view EpisodeText(day: Day, household: Household) {
  episode = day.episode(household)

  <p class="episode">
    "{episode.deed} "
    if episode.neighbor is some(neighbor) {
      <span class="spill {neighbor.name}"><Icon name={icons.link}/>{episode.outcome}</span>
    } else {
      {episode.outcome}
    }
  </p>
}
