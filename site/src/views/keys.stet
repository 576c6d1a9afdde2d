import widgets/shortcuts { Command }
import ../game
import ../paper/motif { Motif }
import ./moves

type Move = choose(Motif) | cut | take_back | hint

const commands: List<Command<Move>> = [
  Command { id: :choose(:speak), label: Motif.speak.meaning, keys: "1" },
  Command { id: :choose(:wait), label: Motif.wait.meaning, keys: "2" },
  Command { id: :choose(:give), label: Motif.give.meaning, keys: "3" },
  Command { id: :choose(:home), label: Motif.home.meaning, keys: "4" },
  Command { id: :cut, label: "Cut", keys: "c" },
  Command { id: :take_back, label: "Take back", keys: "z" },
  Command { id: :hint, label: "Hint", keys: "h" },
]

var listener = shortcuts.Listener()

pub fn press(event: KeyEvent) {
  move = @listener.press(event, commands) else return
  if event.repeat { return }
  match move {
    :choose(motif) => game.trace_motif(motif)
    :cut => moves.cut_and_unfold()
    :take_back => game.take_back()
    :hint => game.toggle_hint()
  }
}

pub view KeyGuide() {
  <footer class="key-guide wide-only"><shortcuts.Sheet commands={commands}/></footer>
}
