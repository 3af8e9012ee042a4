// A slider that a finger can scroll past. The browser sets its own as soon as it's touched, before
// anyone knows whether the finger has come to scroll, so this holds the setting back until then.
import browser

// A browser has begun to scroll before a finger goes this many pixels, if it's going to.
const drag_pixels = 16.0

// `setting` is the one that's being held back.
data Landing { x: F64, y: F64, setting: Int? = none }

// The slider's settings are passed on only while it's trusted, as it always is for a mouse or a
// key.
type Finger = trusted | undecided(Landing) | scrolling

pub view Slider(setting: Int, on.set: Int, ...input) {
  var finger = Finger.trusted

  fn trust() {
    was = replace(edit @finger, :trusted)
    if was is :undecided(landing) and landing.setting is some(held) { on.set(held) }
  }

  <input
    type="range"
    min="0"
    value={setting}
    on.input={match @finger {
      :trusted => on.set(value)
      :undecided(landing) => @finger = :undecided(Landing { ..landing, setting: value })
      :scrolling => {}
    }}
    on.pointerdown={
      @finger = if event.touch or event.pen {
        :undecided(Landing { x: event.client_x, y: event.client_y })
      } else {
        :trusted
      }
    }
    on.pointermove={
      if @finger is :undecided(landing) {
        (across, down) = ((event.client_x - landing.x).abs(), (event.client_y - landing.y).abs())
        if across > max(down, drag_pixels) { trust() }
      }
    }
    on.pointerup={trust()}
    on.pointercancel={@finger = :scrolling}
    on.touchstart={
      // The page may be moving already. Then a second finger has no pointerdown, and one that stops
      // a flick can't be canceled.
      if @finger == :trusted or browser.event_of(event.handle)?.cancelable == false {
        @finger = :scrolling
      }
    }
    on.touchend={@finger = :trusted}
    on.touchcancel={@finger = :trusted}
    on.keydown={@finger = :trusted}
    ...
  />
}
