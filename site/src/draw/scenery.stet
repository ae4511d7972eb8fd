// What lives on the open floor between the reefs, and the manta whose shadow crosses it.
import shading {
  Quad, Rgba, Vec2, abs, cos, direction, fract, modulo, random, rgb, saturate, sin, smoothstep,
  srgb, vec2,
}
import ../life/lagoon { Lagoon, Shape }
import ./colony { Colony }
import ./water { Water, coverage, distance_to_line }

// The same seed always gives the same place.
fn scattered(lagoon: Lagoon, seed: Int) -> Vec2 {
  (vec2(random(seed * 2), random(seed * 2 + 1)) * 1.2 - vec2(0.1, 0.1)) * lagoon.size
}

// This is 0.0 on the bare ring round a reef, so a new reef clears its own ground as it grows.
fn openness(lagoon: Lagoon, at: Vec2) -> F32 {
  var open: F32 = 1
  for reef in lagoon.reefs {
    clear = smoothstep(4, 10, water.on_floor(at - reef.at).length() - reef.radius())
    open = min(open, max(clear, 1 - saturate(reef.lushness)))
  }

  open
}

// Loose stones, and here and there a little outcrop of coral.
pub fn strays(lagoon: Lagoon) -> List<Colony> {
  var all = List<Colony>()
  for k in 0..70 {
    (at, seed) = (scattered(lagoon, 5000 + k), random(k))
    size = (0.7 + seed * seed * 1.7) * openness(lagoon, at)
    if size < 0.05 { continue }
    color = rgb(0.05, 0.22, 0.3)
    all.push(Colony { shape: :rock, base: at, size, color, seed })
    all.push(Colony {
      shape: :rock,
      base: at + vec2(size * (seed * 3 - 1.5), 0.6),
      size: size * 0.5,
      color,
      seed: 1 - seed,
    })

    if k % 4 == 0 {
      shape: Shape = if k % 8 == 0 { :anemone } else { :tubes }
      all.push(Colony {
        shape,
        base: at - vec2(0, size * 0.3),
        size: size * 0.6 + 0.8,
        color: srgb(0x8a86d8),
        seed,
      })
    }
  }

  all
}

// ## Seagrass

pub data Tuft { base: Vec2, height: F32, seed: F32 }

pub fn seagrass(lagoon: Lagoon) -> List<Tuft> {
  var tufts = List<Tuft>()
  for k in 0..1500 {
    at = scattered(lagoon, k)
    lushness = water.meadow(at)
    if lushness < 0.25 { continue }
    height = (1.5 + lushness * 2 + random(k) * 1.6) * openness(lagoon, at)
    if height > 0.3 {
      tufts.push(Tuft { base: at, height, seed: random(k + 9000) })
    }
  }

  tufts.sorted_by(tuft => tuft.base.y)
}

pub fn Tuft.quad(self) -> Quad {
  Quad.rectangle(@base - vec2(0, @height * 0.5), vec2(1.6, 1) * @height, 0)
}

// The swell passes across the meadow in waves.
pub fn Tuft.color_at(self, at: Vec2, sea: Water) -> Rgba {
  point = vec2(at.x - @base.x, @base.y - at.y) / @height
  swell = sin(sea.time * 1.1 + @base.x * 0.13 + @base.y * 0.08) * 0.25
  var edge: F32 = 1
  for blade in 0..4 {
    k = F32(blade) - 1.5
    along = point.y / (0.65 + fract(@seed * 7 + k * 0.37) * 0.35)
    middle = k * 0.035 + (k * 0.2 + swell + @seed * 0.2 - 0.1) * point.y * point.y
    edge = min(edge, abs(point.x - middle) - 0.05 * (1 - along.powi(3)) * saturate(0.4 + along * 2))
  }

  green = rgb(0.012, 0.3, 0.2).mix(rgb(0.05, 0.38, 0.16), @seed)
  rgb(0.003, 0.07, 0.08)
    .mix(green, saturate(point.y * 1.1))
    .with_alpha(coverage(edge, sea.pixel / @height) * smoothstep(0, 0.12, point.y))
}

// ## The manta

const crossing_seconds: F32 = 70

// It passes overhead about once a minute, on a different line each time.
pub fn manta(lagoon: Lagoon, time: F32) -> Quad {
  crossing = (time / crossing_seconds).floor()
  heading = direction(crossing * 2.4 - 0.35)
  along = modulo(time, crossing_seconds) / crossing_seconds - 0.5
  center = lagoon.size * 0.5
    + heading * (along * 520)
    + heading.perpendicular() * (sin(crossing * 5 + 1) * 25)
  Quad { center, across: heading * 24, down: heading.perpendicular() * 24 }
}

// It swims toward the right of its quad.
pub fn manta_shadow(uv: Vec2, time: F32) -> Rgba {
  point = vec2(uv.x * 2 - 1, abs(uv.y * 2 - 1))
  out = point.y / (0.82 + cos(time * 1.3) * 0.1)
  leading = 0.58 - out * 0.3 - out * out * (0.42 + sin(time * 1.3) * 0.08)
  trailing = -0.26 + out * 0.62 - out * out * 0.5
  wing = max(max(point.x - leading, trailing - point.x) * 0.7, (out - 1) * 0.7)
  horn = distance_to_line(point, vec2(0.5, 0.13), vec2(0.7, 0.11)) - 0.03
  tail = distance_to_line(point, vec2(-0.2, 0), vec2(-0.92, 0)) - 0.008
  rgb(0, 0.012, 0.04).with_alpha(smoothstep(0.035, -0.035, min(wing, min(horn, tail))) * 0.62)
}
