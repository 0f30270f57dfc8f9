// A slider that a finger can scroll past without moving it.
import browser
import ./point

// A wedge has an upright handle and a line a round one, so neither is taken for the other.
pub type Shape = wedge | line

// A finger is straying if it can no longer be a tap, and hasn't gone sideways.
type Finger = lifted | tapping(wanted: Int) | straying | sliding

// A finger that has moved less than this, in pixels, may yet set off in any direction.
const wobble = 16.0

// The browser moves a slider to a finger as it lands, though that may be the start of a scroll. So
// this turns that down until the finger has gone sideways, or has lifted where it landed.
pub view Slider(shape: Shape, setting: Int, on.slide: Int, ...input) {
  var finger = Finger.lifted
  var landed_at = point.at(0.0, 0.0)

  <input
    type="range"
    class={shape.name}
    value={setting}
    on.input={match @finger {
      :lifted | :sliding => on.slide(value)
      :tapping(_) => @finger = :tapping(value)
      :straying => {}
    }}
    on.pointerdown={@landed_at = point.at(event.client_x, event.client_y)}
    on.touchstart={
      // A touch can't be canceled if the page is already scrolling, and is just there to stop it.
      is_page_still = browser.event_of(event.handle)?.cancelable == true
      @finger = if is_page_still { :tapping(setting) } else { :straying }
    }
    on.pointermove={
      moved = point.at(event.client_x, event.client_y) - @landed_at
      if @finger is :tapping(_) | :straying and moved.length() > wobble {
        @finger = if moved.x.abs() > moved.y.abs() { :sliding } else { :straying }
      }
    }
    on.pointercancel={if @finger != :lifted { @finger = :straying }}
    on.touchend={
      if @finger is :tapping(wanted) { on.slide(wanted) }
      @finger = :lifted
    }
    on.touchcancel={@finger = :lifted}
    ...
  />
}
