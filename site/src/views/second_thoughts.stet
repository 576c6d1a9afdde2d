// The ways to change one's mind, and to get help.
import icons { Icon }
import ../game
import ../story/advice { Advice, advise }
import ./bench

pub view SecondThoughts() {
  live is_blank = game.current.cuts.is_empty()
  live can_take_back = not @is_blank or game.traced is not none

  fn take_back() {
    game.take_back()
    if not @can_take_back { bench.focus_first_motif() }
  }

  fn start_afresh() {
    game.keep_only(0)
    bench.focus_first_motif()
  }

  // Otherwise a hint could open off the screen, or under the scissors on a phone.
  task reveal_hint {
    run while game.wants_hint

    Window.scroll_into_view("second-thoughts")
  }

  <div id="second-thoughts" class="second-thoughts">
    <div role="status">
      if game.wants_hint {
        <p class="hint">{hint(advise(game.opening, game.current))}</p>
      }
    </div>
    <button class="ghost small" disabled={not @can_take_back} on.click={take_back()}>
      <Icon name={icons.undo_2}/>
      "Take back"
    </button>
    <button class="ghost small" disabled={@is_blank} on.click={start_afresh()}>
      <Icon name={icons.sticky_note}/>
      "Fresh sheet"
    </button>
    <button class="ghost small" aria-pressed={game.wants_hint} on.click={game.toggle_hint()}>
      <Icon name={icons.lightbulb}/>
      "Hint"
    </button>
  </div>
}

table hint(given: Advice) -> Text {
  :cut(motif)      => "All four can still end happily. Try the {motif.shape} ({motif.meaning}) next."
  :keep_only(0)    => "This sheet can’t make all four happy. Start a fresh sheet."
  :keep_only(1)    => "This sheet can’t make all four happy. Keep the first cut, and take back the rest."
  :keep_only(cuts) => "This sheet can’t make all four happy. Keep the first {cuts} cuts, and take back the rest."
  :all_is_well     => "There is nothing left to mend. Have you eaten?"
}
