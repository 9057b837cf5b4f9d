// A slider that scrolling doesn't move. The browser moves the thumb as soon as a finger lands, and
// only later finds that the finger is scrolling. So that move is held back until it's known to be a
// tap or a sideways drag.
import browser
import ./session

// How many pixels a finger may stray before the browser decides which way it's going.
const slack = 15.0

// It's `direct` for the mouse, the keys and a finger that's dragging sideways.
type Gesture = direct | undecided(x: F64, y: F64) | scrolling

pub view Slider(label: Str, reading: Str, setting: Int, on.move: Int, ...input) {
  var gesture = Gesture.direct
  var held_back: Int? = none
  var is_stopping_page = false
  live thumb = if @gesture == :scrolling { setting } else { @held_back else setting }

  fn forget() {
    @gesture = :direct
    @held_back = none
    @is_stopping_page = false
  }

  fn accept() {
    if @gesture is not :undecided(_, _) { return }
    if @held_back is some(position) { on.move(position) }
    forget()
  }

  // The browser takes anything steeper than a diagonal for a scroll, so a drag has to be well clear
  // of that to count before the finger lifts.
  fn follow(to_x: F64, to_y: F64) {
    :undecided(x, y) = @gesture else return
    (across, along) = ((to_x - x).abs(), (to_y - y).abs())
    if along > max(slack, across) { @gesture = :scrolling }
    if across > max(slack, 2.0 * along) { accept() }
  }

  <label>
    <span class="reading">{label} <strong>{reading}</strong></span>
    <input
      type="range"
      aria-label={label}
      aria-valuetext={reading}
      disabled={session.is_over}
      value={@thumb}
      on.input={if @gesture == :direct { on.move(value) } else { @held_back = value }}
      on.pointerdown={
        forget()
        if event.touch or event.pen { @gesture = :undecided(event.client_x, event.client_y) }
      }
      on.touchstart={@is_stopping_page = lands_on_moving_page(event.handle)}
      on.pointermove={follow(event.client_x, event.client_y)}
      on.pointerup={if not @is_stopping_page { accept() }}
      on.pointercancel={@gesture = :scrolling}
      // A finger that scrolls goes on touching after its pointer is canceled. A pen may send no
      // touch events, so the next press or key ends its scroll.
      on.touchend={forget()}
      on.touchcancel={forget()}
      on.keydown={forget()}
      ...
    />
  </label>
}

// A touch that stops a gliding page looks like a tap, but the browser doesn't let it be canceled.
fn lands_on_moving_page(touchstart: EventHandle) -> Bool {
  browser.event_of(touchstart)?.cancelable == false
}
