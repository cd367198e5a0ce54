// A fetch can end while the player is still whistling, and other buttons then take the whistles'
// place. So for a moment, that place is covered.
import page

const cover_time = 2s

var place: page.Rect? = none
var had_focus = false

// Enter or Space may be meant for a whistle too, so no button should take the focus yet.
pub live may_come_by_key = @place is not none and @had_focus

// Call this while the whistles are still drawn.
pub action cover() {
  restart if running

  @place = page.rect(".whistles")
  @had_focus = page.rect(".whistles:focus-within") is not none
  await sleep(cover_time)
  @place = none
}

pub view Cover() {
  if @place is some(box) {
    <div
      class="whistle-cover"
      style.left="{box.x}px"
      style.top="{box.y}px"
      style.width="{box.width}px"
      style.height="{box.height}px"
    ></div>
  }
}
