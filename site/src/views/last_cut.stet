// The moment after the last cut. The verdict waits for the paper to unfold, and other buttons move
// to where Cut was. A player who hasn't yet seen the verdict may well press there again, so a clear
// shield lies over that part of the screen.
//
//   0 s     The shield goes up, and the verdict is there, but unseen.
//   0.84 s  The verdict begins to fade in (last_cut.css).
//   1.2 s   The shield comes down, once there has been time to see the verdict.
//   1.4 s   The fade ends, as the paper's last fold opens (paper.css) and the fireworks begin.
//
// Only the shield is a rule. It has a timer of its own since reduced motion turns off the rest.
import page { Rect }

const shield_time = 1200ms

var cut_button: Rect? = none
pub live is_just_made = @cut_button is not none

// This has to be called before the cut, while the Cut button is still there to be measured.
pub action begin() {
  restart if running

  @cut_button = page.rect(page.id_selector("cut"))
  await sleep(shield_time)
  @cut_button = none
}

// Its children fade in as the paper unfolds. A design from a link has no unfolding to wait for.
pub view AfterUnfolding(children: view(), ...div) {
  // This is read just once, or the end of the shield's time would cut the fade short.
  var waits_for_paper = @is_just_made

  <div class.just-cut={@waits_for_paper} ...>children()</div>
}

// A press on the shield leaves the focus where it is. It's hidden and not removed, so that it still
// hears the end of a touch that began on it.
pub view Shield() {
  live box = @cut_button else Rect { x: 0.0, y: 0.0, width: 0.0, height: 0.0 }

  <div
    class="shield"
    hidden={not @is_just_made}
    style.left="{@box.x}px"
    style.top="{@box.y}px"
    style.width="{@box.width}px"
    style.height="{@box.height}px"
    on.mousedown.prevent={}
    on.touchend.prevent={}
  ></div>
}
