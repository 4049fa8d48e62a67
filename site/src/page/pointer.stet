// What the mouse and the fingers do on the table.
import shading { Vec2 }
import extra/gestures { Pointers }
import ../play/knitter { TouchedBall }
import ./echoes
import ./keys
import ./session { Deed }
import ./stroke
import ./viewport

// A finger waits this many milliseconds before it draws, in case it's the first of a pinch.
const pinch_delay = 150.0

// A press of the `crayon` is a tap if it goes nowhere, and otherwise a stroke. A pinch, or a drag
// while zoomed in, is only `looking`.
type Gesture = crayon(draws_from: F64) | touching_ball(TouchedBall) | looking

var pointers = Pointers.new()

// This is none while nothing is pressed.
var gesture: Gesture? = none

// A ball isn't taken until it's let go, since a touch may yet turn out to be a look around.
pub fn press(event: PointerEvent) {
  if event.button != 0 { return }
  keys.put_away()
  @pointers.press(event)
  stroke.forget_undrawn()
  @gesture = if @pointers.count() > 1 {
    :looking
  } else if session.world.ball_under(place_at(event.x, event.y)) is some(ball) {
    :touching_ball(ball)
  } else {
    :crayon(event.time_stamp + if event.touch { pinch_delay } else { 0.0 })
  }
}

// A drag draws, unless the viewer has zoomed in, when it moves the table.
pub fn move(event: PointerEvent) {
  motion = @pointers.move(event) else return
  if viewport.is_zoomed() { @gesture = :looking }
  match @gesture else return {
    :touching_ball(_) => {}
    :crayon(draws_from) => {
      if not stroke.is_under_way() {
        stroke.extend(place_at(motion.x - motion.dx, motion.y - motion.dy))
      }

      stroke.extend(place_at(motion.x, motion.y))
      if event.time_stamp >= draws_from { stroke.draw() }
    }
    :looking => viewport.follow(motion)
  }
}

pub fn lift(event: PointerEvent) {
  at = place_at(event.x, event.y)
  is_tap = @pointers.lift(event)
  deed: Deed? = match end_gesture() {
    some(:crayon(_)) if is_tap => :tap(at)
    some(:touching_ball(ball)) => :take_ball(ball)
    else => none
  }

  // A flick is over before the finger has finished waiting.
  stroke.draw()
  stroke.end(:color_in, then: deed)

  // A sheet that's brought back may zoom the table out, or be of the other shape.
  if place_at(event.x, event.y) != at { echoes.expect_after(event) }
}

pub fn cancel(event: PointerEvent) {
  @pointers.cancel(event)
  end_gesture()
  stroke.end(:leave_as_line)
}

// A finger that's still down only looks, so that the last of a pinch leaves no mark.
fn end_gesture() -> ignorable Gesture? {
  replace(edit @gesture, if @pointers.count() > 0 { :looking } else { none })
}

// Another sheet may have a ball with the same id.
task let_go_of_ball {
  restart on session.world.sheet_number

  if @gesture is some(:touching_ball(_)) { @gesture = :looking }
}

pub fn turn_wheel(event: PointerEvent) {
  viewport.follow(gestures.wheel(event, always_zooms: true))
}

fn place_at(x: F64, y: F64) -> Vec2 { viewport.place_at(session.world.stage, x, y) }
