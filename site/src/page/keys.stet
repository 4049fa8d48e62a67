// What the keyboard does on the table.
import shading { Vec2, vec2 }
import extra/gestures
import ./session
import ./stroke
import ./viewport

// An arrow moves the crayon by this many cells.
const stride: F32 = 8

// Where the crayon is, while the keyboard has it.
pub var crayon_tip: Vec2? = none

// Returns where it is.
pub fn pick_up() -> ignorable Vec2 {
  at = @crayon_tip else (session.world.drawing.body.extent() / 2)
  @crayon_tip = at
  at
}

pub fn put_away() {
  if @crayon_tip.take() is not none { stroke.end(:color_in) }
}

// As a drag does, the arrows move the table if the viewer has zoomed in.
pub fn press(event: KeyEvent) {
  if event.ctrl or event.alt or event.meta { return }
  if way_of(event.key) is some(way) and not viewport.is_zoomed() {
    at = session.world.stage.clamp(pick_up() + way * stride)
    @crayon_tip = at
    if stroke.is_under_way() { draw_to(at) }
  } else if gestures.key(event, F64(viewport.size.x), F64(viewport.size.y)) is some(motion) {
    viewport.follow(motion)
  } else if event.key == " " {
    if not event.repeat { lower_or_lift(pick_up()) }
  } else if event.key == "Enter" {
    if not event.repeat { stroke.end(:color_in, then: :tap_by_key(pick_up())) }
  } else {
    return
  }

  event.prevent_default()
}

table way_of(key: Str) -> Vec2? {
  "ArrowLeft"  => vec2(-1, 0)
  "ArrowRight" => vec2(1, 0)
  "ArrowUp"    => vec2(0, -1)
  "ArrowDown"  => vec2(0, 1)
  else         => none
}

fn lower_or_lift(at: Vec2) {
  if stroke.is_under_way() or viewport.is_zoomed() { stroke.end(:color_in) } else { draw_to(at) }
}

fn draw_to(at: Vec2) {
  stroke.extend(at)
  stroke.draw()
}
