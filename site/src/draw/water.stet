// The sand, and the water and light that everything is seen through.
import math { tau }
import shading {
  Rgb, Vec2, cos, direction, fract, mix, noise, rgb, saturate, sin, smoothstep, vec2,
}
import ../life/lagoon { slant }

// What every shader needs to know. `pixel` is the size of one in the lagoon's units, and
// `night` runs from 0.0 to 1.0.
pub data Water { time: F32, pixel: F32, lagoon_size: Vec2, sunlight: Rgb, night: F32 }

const day_seconds = 260.0

// The world starts in the morning, and its nights are short.
pub fn Water.new(time: F64, pixel: F32, lagoon_size: Vec2) -> Water {
  sun_height = F32((time / day_seconds * tau + 0.7).sin())
  (day, night) = (smoothstep(-0.35, 0.25, sun_height), smoothstep(-0.4, -0.8, sun_height))
  sunlight = rgb(1.35, 0.52, 1.05).mix(rgb(1, 1, 1), day).mix(rgb(0.2, 0.13, 0.36), night)
  Water { time: F32(time), pixel, lagoon_size, sunlight, night }
}

// How much of a pixel a shape covers, given the distance to its edge, which is negative inside it.
pub fn coverage(distance: F32, pixel: F32) -> F32 { saturate(0.5 - distance / pixel) }

// The distance to the line from a to b.
pub fn distance_to_line(at: Vec2, a: Vec2, b: Vec2) -> F32 {
  along = saturate((at - a).dot(b - a) / max((b - a).length_squared(), 0.0001))
  (at - a.mix(b, along)).length()
}

// Undoes the slant, for patterns that lie flat on the floor.
pub fn on_floor(at: Vec2) -> Vec2 { vec2(at.x, at.y / slant) }

// Where seagrass grows, from 0.0 to 1.0.
pub fn meadow(at: Vec2) -> F32 {
  flat = on_floor(at)
  smoothstep(0.48, 0.72, noise(flat * 0.035 + vec2(3, 7)) * 0.75 + noise(flat * 0.12) * 0.25)
}

// White sand, as it looks under a few meters of water.
pub fn sand(at: Vec2) -> Rgb {
  flat = on_floor(at)
  drift = noise(flat * 0.06)
  ripple = sin(flat.y * 1.5 + flat.x * 0.5 + drift * 16 + noise(flat * 0.25) * 3)
  grain = noise(flat * 3.1)
  bare = rgb(0.016, 0.225, 0.29) * (0.8 + drift * 0.25 + ripple * 0.07 + grain * 0.09)
  bare.mix(rgb(0.006, 0.12, 0.125), meadow(at) * 0.75)
}

// The swell bends the light, so the floor seems to sway by this much.
pub fn Water.sway(self, at: Vec2) -> Vec2 {
  vec2(sin(at.y * 0.31 + @time * 1.1), cos(at.x * 0.23 + @time * 0.9)) * 0.1
}

// Bright lines along the walls of a honeycomb that the waves have pulled out of shape.
fn light_net(at: Vec2, time: F32) -> F32 {
  bent = at + vec2(sin(at.y * 2.3 + time), cos(at.x * 2.1 - time * 0.8)) * 0.2
  warped = bent + vec2(sin(bent.y * 5.3 - time * 1.2), cos(bent.x * 4.7 + time)) * 0.07
  spacing = vec2(1, 1.732)
  a = (((warped / spacing).map(fract) - vec2(0.5, 0.5)) * spacing).abs()
  b = spacing * 0.5 - a
  cell = if a.length_squared() < b.length_squared() { a } else { b }
  wall = max(cell.x, cell.dot(vec2(0.5, 0.866))) * 2
  saturate(wall * 0.72 + cell.length() * 0.5).powi(9)
}

// The dancing pattern that waves focus sunlight into.
pub fn Water.caustics(self, at: Vec2) -> F32 {
  flat = on_floor(at)
  patchy = noise(flat * 0.045 + vec2(@time * 0.06, 0))
  bent = flat + vec2(patchy, -patchy) * 11
  broad = light_net(bent * 0.085, @time * 0.7)
  fine = light_net(bent.rotate(direction(0.9)) * 0.13, @time * -0.55)
  (broad * 0.6 + fine * 0.35 + broad * fine * 1.4) * (0.25 + patchy)
}

// The floor falls away toward the lagoon's edges. This is 0.0 in the middle and 1.0 in the deep.
fn Water.depth(self, at: Vec2) -> F32 {
  from_middle = (at / @lagoon_size - vec2(0.5, 0.54)) * 2
  rim = (from_middle.x.powi(4) + from_middle.y.powi(4)).sqrt().sqrt()
  smoothstep(0.5, 1.3, rim + (noise(at * 0.03) - 0.5) * 0.25)
}

// Slanting beams of light from the surface.
fn Water.beams(self, at: Vec2) -> F32 {
  across = at.x + at.y * 0.45
  beams = noise(vec2(across * 0.05, @time * 0.12)) * noise(vec2(across * 0.17, @time * 0.2 + 9))
  beams * beams * smoothstep(@lagoon_size.y, 0, at.y)
}

// How something of this color on the floor looks from above.
pub fn Water.seen_through(self, color: Rgb, at: Vec2) -> Rgb {
  depth = @depth(at)
  caustics = @caustics(at) * mix(1.1, 0.2, depth)

  // A low sun turns the beams and the caustics amber.
  amber = rgb(0.36, 0.1, 0.03) * saturate(@sunlight.r - @sunlight.g - 0.07)

  // Coral glows at night, and shows through haze. Nothing else on the floor has much red in it.
  is_coral = smoothstep(0.05, 0.45, color.r)
  glow = color * rgb(1.1, 0.7, 1.3) * (is_coral * @night)
  lit = color * @sunlight * (0.85 + caustics) + amber * (caustics * caustics * 0.9) + glow
  haze = rgb(0.002, 0.17, 0.32).mix(rgb(0.001, 0.025, 0.11), depth) * @sunlight
  beams = (rgb(0.05, 0.22, 0.24) * @sunlight + amber * 2) * @beams(at)
  lit.mix(haze, mix(0.04, 0.97, depth * depth) * (1 - is_coral * 0.6)) + beams
}
