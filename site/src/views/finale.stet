// New Year's Eve: how it all came out, and the ways to keep or share the design.
import browser
import icons { Icon }
import widgets/toasts
import ../art/props
import ../game
import ../paper/printable
import ./last_cut { AfterUnfolding }
import ./moves

pub view Finale() {
  (title, remark) = verdict(game.courtyard.happy_count())

  <AfterUnfolding class="finale">
    <h2 id="verdict" tabindex="-1">{title}</h2>
    <p>{remark}</p>
    if game.courtyard.is_all_happy() { <Offer/> }
    <div class="row">
      <button class="primary" on.click={download()}>
        <Icon name={icons.download}/>"Save the design"
      </button>
      <button on.click={await copy_link()}><Icon name={icons.share_2}/>"Copy a link"</button>
    </div>
  </AfterUnfolding>
}

view Offer() {
  live unwon = game.album.next_to_win(game.opening)

  if @unwon is some(opening) {
    <button class="link offer" on.click={moves.choose_opening(opening)}>
      "Try {opening.title} next"<Icon name={icons.arrow_right}/>
    </button>
  }
}

table verdict(happy_count: Int) -> (Literal, Literal) {
  0    => ("No happy windows", "It’s a lovely design, at least. There is plenty more paper.")
  1    => ("One happy window", "The other three can see it shining from across the courtyard.")
  2    => ("Two happy windows", "What helps one neighbor today may be what another needs tomorrow.")
  3    => ("Three happy windows", "So close. They all keep glancing over at the fourth.")
  else => ("Four happy windows", "One design, and room in it for everyone. Happy New Year!")
}

fn download() {
  name = "four-windows-{game.current.code()}.svg"
  Files.download(File([printable.svg_file(game.current)], name))
}

fn copy_link() {
  if await Clipboard.write(window.location.href) {
    toasts.show("Copied. The link opens this design and its endings.", kind: :success)
  } else {
    toasts.show("This browser wouldn’t copy it. The address bar has the same link.", kind: :error)
  }
}

// Each happy household sets off three, once the paper has had its 1.4 seconds to unfold.
pub view Fireworks() {
  <div class="fireworks" aria-hidden="true">
    for i in 0..game.courtyard.happy_count() * 3 {
      <svg
        viewBox="-30 -30 60 60"
        style.left="{i * 37 % 88}%"
        style.top="{i * 23 % 60}%"
        style.animation-delay="{1400 + i * 280}ms"
      >
        <path d={props.drawing(:firework).paper}/>
      </svg>
    }
  </div>
}
