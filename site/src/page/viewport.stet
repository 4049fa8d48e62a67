// Which part of the table the canvas shows.
import shading { Camera2d, Vec2, vec2 }
import extra/gestures { Motion }
import extra/zoomable/zoom { Extent, Zoom }
import ../play/stage { Stage }

pub const closest_zoom = 8.0

// `window` is the canvas's size, in the pixels that the pointer is measured in.
pub data Viewport { window: Vec2 = vec2(1, 1), zoom: Zoom = Zoom.new() }

pub fn Viewport.is_zoomed(self) -> Bool { @zoom.scale > 1.01 }

pub fn Viewport.camera(self, stage: Stage) -> Camera2d {
  whole = stage.camera(@window)
  size = whole.size / F32(@zoom.scale)
  Camera2d {
    top_left: whole.top_left + whole.size * vec2(F32(@zoom.x), F32(@zoom.y)) - size / 2,
    size,
  }
}

// The place on the table that's under a pixel.
pub fn Viewport.place_at(self, stage: Stage, x: F64, y: F64) -> Vec2 {
  camera = @camera(stage)
  camera.top_left + camera.size * vec2(F32(x), F32(y)) / @window
}

pub fn Viewport.follow(edit self, motion: Motion) {
  (width, height) = (F64(@window.x), F64(@window.y))
  @zoom.follow(motion, Extent.new(width, width), Extent.new(height, height), closest_zoom)
}

pub fn Viewport.zoom_by(edit self, scale: F64) {
  @follow(Motion { x: F64(@window.x) / 2, y: F64(@window.y) / 2, scale })
}
