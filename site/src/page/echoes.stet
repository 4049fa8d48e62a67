// If the first half of a double click changes what's under the pointer, as closing a dialog does,
// the second lands on something that nobody aimed at. That's an echo, and it's ignored.
import browser

// An echo comes within this many milliseconds and pixels of where the last press was let go.
const longest_pause = 500.0
const widest_drift = 40.0

// The times are the events' own, since opening a creature can hold up the page between the two.
data Touch { x: F64, y: F64, time: F64 }

// The latest press, if it may have an echo.
var source: Touch? = none

// Whether the latest press was an echo, until its click has come.
var is_ignoring = false

// A second finger goes the way of the first, so that half of a pinch doesn't draw.
pub fn is_echo(event: PointerEvent) -> Bool {
  if browser.event_of(event.handle)?.as<browser.PointerEvent>()?.is_primary == false {
    return @is_ignoring
  }

  Touch { x, y, time } = @source else return false
  event.time_stamp - time <= longest_pause
    and (event.client_x - x).hypot(event.client_y - y) <= widest_drift
}

pub fn expect_after(event: PointerEvent) {
  @source = Touch { x: event.client_x, y: event.client_y, time: event.time_stamp }
}

// These two hear every press that isn't in a dialog, after its target has.
pub fn press(event: PointerEvent) {
  @is_ignoring = is_echo(event)
  if not @is_ignoring { @source = none }
}

// An echo may have its own.
pub fn lift(event: PointerEvent) {
  if @is_ignoring { expect_after(event) }
}

// Stet drops some of these clicks by itself, but not all. The window can hear one before its button
// does, and one that comes from a key has no count.
pub fn keep_from_buttons() {
  window.on_click(
    event => if replace(edit @is_ignoring, false) and event.detail > 0 { event.stop_propagation() },
    capture: true,
  )
}
