// After the last cut, other buttons move to where Cut was. A player who hasn't yet seen the verdict
// may well press there again, so a clear shield lies over that part of the screen for a moment.
import page { Rect }

const time_up = 1200ms

var place: Rect? = none
pub live is_up = @place is not none

pub action raise_over(id: Str) {
  restart if running

  @place = page.rect(page.id_selector(id))
  await sleep(time_up)
  @place = none
}

// A press on the shield leaves the focus where it is. It's hidden and not removed, so that it still
// hears the end of a touch that began on it.
pub view Shield() {
  live box = @place else Rect { x: 0.0, y: 0.0, width: 0.0, height: 0.0 }

  <div
    class="shield"
    hidden={not @is_up}
    style.left="{@box.x}px"
    style.top="{@box.y}px"
    style.width="{@box.width}px"
    style.height="{@box.height}px"
    on.mousedown.prevent={}
    on.touchend.prevent={}
  ></div>
}
