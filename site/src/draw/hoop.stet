// How the net looks: a wooden hoop on a handle, with a soft bag of mesh below it.
import shading { Quad, Rgba, Vec2, abs, fract, rgb, saturate, smoothstep, transparent, vec2 }
import ../life/net { Net }
import ./water { Water, coverage, distance_to_line }

const radius: F32 = 6.6
const bag_depth: F32 = 11

// `at` is the middle of the hoop, and `drag` is how far the bottom of the bag trails behind it.
pub data Hoop { at: Vec2, drag: F32, presence: F32 }

// It's lifted away as it fades.
pub fn Hoop.of(net: Net) -> Hoop {
  Hoop {
    at: net.at.mix(net.hand, 0.3) - vec2(0, 5.5 + (1 - net.presence) * 5),
    drag: ((net.at.x - net.hand.x) * 0.4).clamp(-5, 5),
    presence: net.presence,
  }
}

pub fn Hoop.quad(self) -> Quad {
  Quad.square(@at + vec2(7, -2), if @presence > 0.01 { 21 } else { 0 })
}

pub fn Hoop.color_at(self, at: Vec2, sea: Water) -> Rgba {
  point = at - @at
  to_middle = (point * vec2(1, 3)).length()
  slope = (point * vec2(1, 9)).length() / max(to_middle, 0.01)
  rim = abs(to_middle - radius) / max(slope, 1) - 0.36
  handle = distance_to_line(point, vec2(radius, -0.2), vec2(25, -17)) - 0.48
  frame = min(rim, handle)

  wood = rgb(0.3, 0.13, 0.03).mix(rgb(1, 0.72, 0.36), smoothstep(0, -0.35, frame))
  color = @mesh(point, to_middle < radius, sea.pixel).mix(wood.opaque(), coverage(frame, sea.pixel))
  color.rgb().with_alpha(color.a * @presence * smoothstep(25, 16, point.x))
}

fn Hoop.mesh(self, point: Vec2, is_in_mouth: Bool, pixel: F32) -> Rgba {
  down = saturate(point.y / bag_depth)
  width = radius * (1 - down.powi(3)).sqrt() + 0.01
  across = (point.x - @drag * down * down) / width
  if not is_in_mouth and (not (0 < down < 1) or abs(across) > 1) { return transparent }

  // The threads crowd together toward the sides, where the bag curves away.
  around = across * (3.2 + across * across * 1.6)
  sag = point.y * 0.55 + across * across * 0.8
  thread = min(abs(fract(around + sag) - 0.5), abs(fract(around - sag) - 0.5))
  rgb(0.9, 0.97, 1).with_alpha(0.03 + across.powi(6) * 0.25 + coverage(thread - 0.02, pixel) * 0.3)
}
