// Which part of the lagoon the window shows.
import shading { Camera2d, Vec2, vec2 }

// `window` is in CSS pixels.
pub data Lens { lagoon_size: Vec2, window: Vec2 = vec2(1280, 800) }

// The pixels that one of the lagoon's units takes up.
pub fn Lens.scale(self) -> F32 { min(@window.x / @lagoon_size.x, @window.y / @lagoon_size.y) }

pub fn Lens.camera(self) -> Camera2d {
  size = @window / @scale()
  Camera2d { top_left: (@lagoon_size - size) * 0.5, size }
}
