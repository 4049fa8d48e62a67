// Which part of the table the canvas shows.
import shading { Camera2d, Vec2, vec2 }
import extra/gestures { Motion }
import extra/zoomable/zoom { Extent, Zoom }
import ../play/stage { Stage }

const closest_zoom = 8.0

// The canvas's size, in the pixels that the pointer is measured in.
pub var size = vec2(1, 1)

var zoomed_to = Zoom.new()

pub fn resize(size: Vec2) { @size = size }

pub fn is_zoomed() -> Bool { @zoomed_to.scale > 1.01 }
pub fn can_zoom_in() -> Bool { @zoomed_to.scale < closest_zoom }

pub fn camera(stage: Stage) -> Camera2d {
  whole = stage.camera(@size)
  seen = whole.size / F32(@zoomed_to.scale)
  middle = whole.top_left + whole.size * vec2(F32(@zoomed_to.x), F32(@zoomed_to.y))
  Camera2d { top_left: middle - seen / 2, size: seen }
}

// The place on the table that's under a pixel.
pub fn place_at(stage: Stage, x: F64, y: F64) -> Vec2 {
  seen = camera(stage)
  seen.top_left + seen.size * vec2(F32(x), F32(y)) / @size
}

pub fn follow(motion: Motion) {
  (width, height) = (F64(@size.x), F64(@size.y))
  @zoomed_to.follow(motion, Extent.new(width, width), Extent.new(height, height), closest_zoom)
}

pub fn zoom_by(scale: F64) {
  follow(Motion { x: F64(@size.x) / 2, y: F64(@size.y) / 2, scale })
}

pub fn show_all() { zoom_by(0) }
