// Which part of the lagoon the window shows. Points in the window are in CSS pixels.
import shading { Camera2d, Vec2, vec2 }
import extra/gestures { Motion }
import ./layout

const most_zoom: F32 = 5

// At a `zoom` of 1.0 the whole lagoon just fits. `middle` is the place in the middle of the room,
// which is as much of the window as the story panel leaves.
pub data Lens {
  lagoon_size: Vec2,
  window: Vec2,
  middle: Vec2,
  zoom: F32 = 1,
  has_panel: Bool = false,
}

pub fn Lens.new(lagoon_size: Vec2, window: Vec2, has_panel: Bool = false) -> Lens {
  Lens { lagoon_size, window, middle: lagoon_size * 0.5, has_panel }
}

pub fn Lens.room_left(self) -> F32 {
  if @has_panel { layout.room_left(@window) } else { 0 }
}

fn Lens.room_bottom(self) -> F32 {
  if @has_panel { layout.room_bottom(@window) } else { @window.y }
}

fn Lens.room_middle(self) -> Vec2 { vec2(@room_left() + @window.x, @room_bottom()) * 0.5 }

// The pixels that one of the lagoon's units takes up. It doesn't shrink to fit above the panel,
// since on a phone the labels would then cover each other.
pub fn Lens.scale(self) -> F32 {
  min((@window.x - @room_left()) / @lagoon_size.x, @window.y / @lagoon_size.y) * @zoom
}

pub fn Lens.camera(self) -> Camera2d {
  Camera2d { top_left: @place_under(Vec2.zero()), size: @window / @scale() }
}

pub fn Lens.place_under(self, point: Vec2) -> Vec2 { @middle + (point - @room_middle()) / @scale() }

pub fn Lens.point_of(self, place: Vec2) -> Vec2 { (place - @middle) * @scale() + @room_middle() }

// What was under the gesture stays under it, until the lagoon's edge is reached.
pub fn Lens.follow(edit self, motion: Motion) {
  point = vec2(F32(motion.x), F32(motion.y))
  held = @place_under(point - vec2(F32(motion.dx), F32(motion.dy)))
  @zoom = (@zoom * F32(motion.scale)).clamp(1, most_zoom)
  @center_on(@middle + held - @place_under(point))
}

pub fn Lens.fit(edit self, window: Vec2, has_panel: Bool) {
  (@window, @has_panel) = (window, has_panel)
  @center_on(@middle)
}

// Above the panel, even the lagoon's top and bottom can be brought to the middle, clear of the
// card.
fn Lens.center_on(edit self, place: Vec2) {
  var margin = @lagoon_size * (0.5 / @zoom)
  if @has_panel and layout.is_tall(@window) { margin.y = 0 }
  @middle = place.max(margin).min(@lagoon_size - margin)
}
