// Small shapes of light that are drawn over the lagoon.
import math { tau }
import shading { Quad, Rgb, Rgba, Vec2, abs, fract, rgb, saturate, smoothstep, vec2 }
import ../life/lagoon { slant }
import ./water { Water, coverage, distance_to_line }

pub const gold = rgb(1, 0.68, 0.12)
pub const pale = rgb(0.75, 0.95, 1)

pub type Form = dot | star | ring | arrow

// `sweep` is how much of a ring is drawn, clockwise from its top.
pub data Mark { form: Form, quad: Quad, color: Rgba, sweep: F32 = 1 }

pub fn dot(at: Vec2, radius: F32, color: Rgba) -> Mark {
  Mark { form: :dot, quad: Quad.square(at, radius), color }
}

pub fn star(at: Vec2, radius: F32, color: Rgba) -> Mark {
  Mark { form: :star, quad: Quad.square(at, radius), color }
}

// A ring is this much smaller than its quad, to leave room for its edge.
const ring_share: F32 = 0.88

pub fn ring(at: Vec2, radius: F32, color: Rgba, sweep: F32 = 1) -> Mark {
  Mark { form: :ring, quad: Quad.square(at, radius / ring_share), color, sweep }
}

pub fn ring_on_floor(at: Vec2, radius: F32, color: Rgba) -> Mark {
  Mark {
    form: :ring,
    quad: Quad.rectangle(at, vec2(2, 2 * slant) * (radius / ring_share), 0),
    color,
  }
}

// `heading` reaches from its middle to the front of its quad.
pub fn arrow(at: Vec2, heading: Vec2, color: Rgba) -> Mark {
  Mark {
    form: :arrow,
    quad: Quad { center: at, across: heading, down: heading.perpendicular() },
    color,
  }
}

pub fn Mark.color_at(self, uv: Vec2, sea: Water) -> Rgba {
  point = uv * 2 - vec2(1, 1)
  (reach, size) = (point.length(), max(@quad.across.length(), 0.01))
  pixel = sea.pixel / size
  strength = match @form {
    :dot => smoothstep(1, 0.3, reach)
    :star => saturate((1 - abs(point.x).sqrt() - abs(point.y).sqrt()) * 5)
      + smoothstep(0.6, 0, reach) * 0.4
    :ring => {
      turn = fract(point.x.atan2(0.0001 - point.y) / tau)
      line = coverage(abs(reach - ring_share) - 0.2 / size, pixel * 1.5)
      if turn <= @sweep { line } else { line * 0.2 }
    }
    :arrow => {
      wing = distance_to_line(vec2(point.x, abs(point.y)), vec2(0.35, 0), vec2(-0.25, 0.6))
      coverage(wing - 0.19, pixel)
    }
  }

  @color.rgb().with_alpha(@color.a * saturate(strength))
}
