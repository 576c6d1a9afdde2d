import widgets/toasts
import ./game
import ./story/household { Household }
import ./views/bench { Bench }
import ./views/chronicle { Chronicle }
import ./views/endings { Endings }
import ./views/finale { Fireworks }
import ./views/house { House, LowerWindows }
import ./views/keys { KeyGuide }
import ./views/last_cut { Shield }

view Page() {
  <main class="light" class.shielded={last_cut.is_just_made} on.keydown={keys.press(event)}>
    <div class="courtyard" class.cutting={not game.current.is_finished()}>
      <Bench/>
      for household in Household.all { <House household={household}/> }
    </div>
    if not game.current.is_finished() { <LowerWindows/> }
    <Chronicle/>
    <Endings/>
    <KeyGuide/>
    if game.current.is_finished() {
      <Fireworks/>
      <Shield/>
    }
    <toasts.ToastList/>
  </main>
}
