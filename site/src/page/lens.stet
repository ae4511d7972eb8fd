// Which part of the lagoon the window shows. Points in the window are in CSS pixels.
import shading { Camera2d, Vec2, vec2 }
import extra/gestures { Motion }

const most_zoom: F32 = 5

// At a `zoom` of 1.0 the whole lagoon just fits. `middle` is the place in the middle of the window.
pub data Lens { lagoon_size: Vec2, window: Vec2, middle: Vec2, zoom: F32 = 1 }

pub fn Lens.new(lagoon_size: Vec2, window: Vec2) -> Lens {
  Lens { lagoon_size, window, middle: lagoon_size * 0.5 }
}

// The pixels that one of the lagoon's units takes up.
pub fn Lens.scale(self) -> F32 {
  min(@window.x / @lagoon_size.x, @window.y / @lagoon_size.y) * @zoom
}

pub fn Lens.camera(self) -> Camera2d {
  Camera2d { top_left: @place_under(Vec2.zero()), size: @window / @scale() }
}

pub fn Lens.place_under(self, point: Vec2) -> Vec2 { @middle + (point - @window * 0.5) / @scale() }

pub fn Lens.point_of(self, place: Vec2) -> Vec2 { (place - @middle) * @scale() + @window * 0.5 }

// What was under the gesture stays under it, until the lagoon's edge is reached.
pub fn Lens.follow(edit self, motion: Motion) {
  point = vec2(F32(motion.x), F32(motion.y))
  held = @place_under(point - vec2(F32(motion.dx), F32(motion.dy)))
  @zoom = (@zoom * F32(motion.scale)).clamp(1, most_zoom)
  margin = @lagoon_size * (0.5 / @zoom)
  @middle = (@middle + held - @place_under(point)).max(margin).min(@lagoon_size - margin)
}
