// The current opening's name, which opens the list of all four.
import icons { Icon }
import widgets/menus
import ../game
import ../story/opening { Opening }
import ./moves

pub view Chooser() {
  <div class="chooser">
    <menus.Menu
      id="opening"
      class="small"
      aria-label="Opening: {game.opening.title}"
      popup_label="Openings"
    >
      view label() { {game.opening.title} <Icon name={icons.chevron_down}/> }
      for opening in Opening.all {
        <menus.RadioItem checked={opening == game.opening} on.click={moves.choose_opening(opening)}>
          <span class="name">
            <b>{opening.title}</b>
            if opening.difficulty is some(difficulty) { " " <small>{difficulty}</small> }
          </span>
          <BestResult opening={opening}/>
        </menus.RadioItem>
      }
    </menus.Menu>
  </div>
}

view BestResult(opening: Opening) {
  live best = game.album.best_result(opening)

  <span class="result">
    match @best {
      some(4) => <strong><Icon name={icons.sparkles}/>"Won"</strong>
      some(count) => "Best: {count} of 4 happy"
      none => "No result yet"
    }
  </span>
}
