// Where things lie on the table. The sheet's top left corner is at (0, 0).
import shading { Camera2d, Vec2, vec2 }

// The basket stands beside a wide sheet, and below a tall one.
pub table Stage | sheet_width: Size | sheet_height: Size | top_left: Vec2 | extent: Vec2
    | basket: Vec2 {
  wide | 360 | 240 | vec2(-108, -8) | vec2(478, 256) | vec2(-54, 192)
  tall | 270 | 330 | vec2(-8, -8)   | vec2(286, 446) | vec2(48, 384)
}

pub fn Stage.to_suit(window: Vec2) -> Stage {
  if window.x >= window.y { :wide } else { :tall }
}

// Shows the whole stage, in the middle of a window of this size.
pub fn Stage.camera(self, window: Vec2) -> Camera2d {
  size = window * (@extent / window).max_abs_component()
  Camera2d { top_left: @top_left + (@extent - size) / 2, size }
}

pub fn Stage.clamp(self, place: Vec2) -> Vec2 { place.max(@top_left).min(@top_left + @extent) }
