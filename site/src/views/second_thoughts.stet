// The ways to change one's mind, and to get help.
import icons { Icon }
import ../game
import ../story/advice { advise, too_late_for }
import ../story/attempt { Attempt }
import ../story/household { Household }
import ./moves

pub view SecondThoughts() {
  live is_blank = game.current.cuts.is_empty()

  // Otherwise a hint could open off the screen, or under the scissors on a phone.
  task reveal_hint {
    run while game.wants_hint

    Window.scroll_into_view("second-thoughts")
  }

  <div id="second-thoughts" class="second-thoughts">
    <div role="status">
      if game.wants_hint {
        <p class="hint">{hint(game.attempt)}</p>
      }
    </div>
    <button class="ghost small" disabled={not game.can_take_back} on.click={moves.take_back()}>
      <Icon name={icons.undo_2}/>
      "Take back"
    </button>
    <button class="ghost small" disabled={@is_blank} on.click={moves.start_afresh()}>
      <Icon name={icons.sticky_note}/>
      "Fresh sheet"
    </button>
    <button class="ghost small" aria-pressed={game.wants_hint} on.click={game.toggle_hint()}>
      <Icon name={icons.lightbulb}/>
      "Hint"
    </button>
  </div>
}

fn hint(attempt: Attempt) -> Text {
  match advise(attempt.opening, attempt.design) {
    :cut(motif) => "All four can still end happily. Try the {motif.shape} ({motif.meaning}) next."
    :keep_only(cuts) => {
      lost = too_late_for(attempt.opening, attempt.design)
      "{bad_news(lost.map(name_in_a_sentence))} {way_back(cuts)}"
    }
    :all_is_well => "There is nothing left to mend. Have you eaten?"
  }
}

table bad_news(names: [Literal]) -> Text {
  []                     => "This sheet can’t make all four happy."
  [only]                 => "It’s too late for {only}."
  [first, second]        => "It’s too late for {first} and {second}."
  [first, second, third] => "It’s too late for {first}, {second} and {third}."
  else                   => "It’s too late for all four."
}

table name_in_a_sentence(household: Household) -> Literal {
  :shen    => "Teacher Shen"
  :duoduo  => "Duoduo"
  :gaos    => "the Gaos"
  :xiaoman => "Xiaoman"
}

table way_back(cuts: Int) -> Text {
  0    => "Start a fresh sheet."
  1    => "Keep the first cut, and take back the rest."
  else => "Keep the first {cuts} cuts, and take back the rest."
}
