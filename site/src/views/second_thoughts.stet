// The ways to change one's mind, and to get help.
import icons { Icon }
import ../game
import ../story/advice { Advice, advise }

pub view SecondThoughts() {
  live is_blank = game.current.cuts.is_empty()

  // Otherwise a hint could open off the screen, or under the scissors on a phone.
  task reveal_hint {
    run while game.wants_hint

    Window.scroll_into_view("second-thoughts")
  }

  <div id="second-thoughts" class="second-thoughts">
    <div role="status">
      if game.wants_hint { <p class="hint">{hint(advise(game.current))}</p> }
    </div>
    <button
      class="ghost small"
      disabled={@is_blank and game.traced is none}
      on.click={game.take_back()}
    >
      <Icon name={icons.undo_2}/>
      "Take back"
    </button>
    <button class="ghost small" disabled={@is_blank} on.click={game.keep_only(0)}>
      <Icon name={icons.sticky_note}/>
      "Fresh sheet"
    </button>
    <button class="ghost small" aria-pressed={game.wants_hint} on.click={game.toggle_hint()}>
      <Icon name={icons.lightbulb}/>
      "Hint"
    </button>
  </div>
}

table hint(given: Advice) -> Text {
  :cut(motif)      => "All four can still end happily. Try the {motif.shape} next."
  :keep_only(1)    => "This sheet can’t make all four happy. Keep the first cut, and take back the rest."
  :keep_only(cuts) => "This sheet can’t make all four happy. Keep the first {cuts} cuts, and take back the rest."
  :all_is_well     => "There is nothing left to mend. Have you eaten?"
}
