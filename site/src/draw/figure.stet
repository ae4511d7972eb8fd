// How a wrasse looks. On her body, x runs from -1.0 at the tail to 1.0 at the nose, and y runs
// down.
import math { tau }
import shading {
  Quad, Rgb, Rgba, Vec2, abs, cos, direction, mix, rgb, saturate, sin, smoothstep, sqrt, vec2,
  white,
}
import ../life/wrasse { Wrasse }
import ../rules/fish { Fish }
import ./water { Water, coverage }

// `change` runs from 0.0 for a female to 1.0 for a male, and `youth` from 1.0 for a new arrival to
// 0.0 for an adult. `tilt` is the cosine and sine of the angle that she's diving at.
pub data Figure {
  at: Vec2,
  length: F32,
  facing: F32,
  tilt: Vec2,
  stroke: F32,
  change: F32,
  youth: F32,
  opacity: F32,
}

pub fn Figure.of(one: Fish, swimmer: Wrasse, now: F32) -> Figure {
  body = swimmer.body
  Figure {
    at: body.at,
    length: wrasse.length_of(one),
    facing: max(abs(body.facing), 0.3).copysign(body.facing),
    tilt: vec2(abs(body.velocity.x) + 4, body.velocity.y * 0.8).normalize_or_zero(),
    stroke: body.stroke,
    change: wrasse.change_of(one),
    youth: saturate(1 - F32(one.size) / F32(fish.mature_size)),
    opacity: opacity_of(swimmer, now),
  }
}

// A fry fades in, and an old fish fades out. `now` is in ticks.
fn opacity_of(swimmer: Wrasse, now: F32) -> F32 {
  if swimmer.errand is :departing(gone_at) { return saturate((F32(gone_at) - now) / 50) }
  saturate((now - F32(swimmer.born_at)) / 10)
}

pub fn Figure.is_changing(self) -> Bool { 0 < @change < 1 }

const quad_reach = vec2(1.2, 0.55)

// Her back stays on top whichever way she swims, and she looks shorter as she turns.
pub fn Figure.quad(self) -> Quad {
  half = @length * 0.5
  Quad {
    center: @at,
    across: vec2(@tilt.x * @facing, @tilt.y * abs(@facing)) * (half * quad_reach.x),
    down: vec2(-@tilt.y * @facing, @tilt.x) * (half * quad_reach.y),
  }
}

// Whether her body or a fin is drawn at this place in the lagoon.
pub fn Figure.covers(self, place: Vec2) -> Bool {
  // This undoes `quad`, which is skewed as she turns.
  Quad { center, across, down } = @quad()
  offset = place - center
  point = @flex(vec2(cross(offset, down), cross(across, offset)) / cross(across, down) * quad_reach)
  @opacity > 0 and min(@body_edge(point), @fin_edge(point)) <= 0
}

fn cross(a: Vec2, b: Vec2) -> F32 { a.x * b.y - a.y * b.x }

pub fn rainbow(hue: F32) -> Rgb {
  waves = rgb(cos(hue * tau), cos((hue - 0.33) * tau), cos((hue - 0.67) * tau))
  waves.map(wave => saturate(0.55 + wave * 0.6).powi(2))
}

pub fn Figure.color_at(self, uv: Vec2, sea: Water) -> Rgba? {
  point = @flex((uv * 2 - vec2(1, 1)) * quad_reach)
  pixel = sea.pixel * 2 / @length
  (body, fins) = (@body_edge(point), @fin_edge(point))

  // A dark line round her keeps her clear against the coral.
  outline = coverage(min(body, fins) - 0.02 - pixel * 0.4, pixel * 1.5)
  if outline == 0 { return none }

  color = ink
    .mix(@fin_color(point, sea.time), coverage(fins, pixel))
    .mix(@body_color(point, pixel, sea.time), coverage(body, pixel))
  (color * white.mix(rgb(0.85, 0.85, 1), sea.night)).with_alpha(
    outline * @opacity * mix(0.85, 1, coverage(body, pixel))
  )
}

const ink = rgb(0.004, 0.01, 0.04)

// A wave runs down her body, and her tail looks shorter at each end of its beat.
fn Figure.flex(self, point: Vec2) -> Vec2 {
  aft = saturate(0.4 - point.x * 0.6).powi(2)
  point + vec2(-sin(@stroke).powi(2) * 0.1, sin(@stroke + point.x * 2.5) * 0.075) * aft
}

// Half of her height. A male is deeper in the body.
fn Figure.girth(self, x: F32) -> F32 {
  forward = saturate(1 - (max(x - 0.15, 0) / 0.85).powi(2)).pow(0.68)
  mix(0.085, 0.25 + @change * 0.045, smoothstep(-0.8, 0.15, x)) * forward
}

fn Figure.body_edge(self, point: Vec2) -> F32 {
  max((abs(point.y) - @girth(point.x)) * 0.9, max(point.x - 1, -0.68 - point.x))
}

// A long fin runs along her back and another under her. A male's tail grows streamers.
fn Figure.fin_edge(self, point: Vec2) -> F32 {
  (x, y) = (point.x, abs(point.y))
  front: F32 = if point.y < 0 { 0.55 } else { 0.05 }
  height = smoothstep(front, front - 0.25, x) * smoothstep(-0.58, -0.45, x) * (0.1 + @change * 0.03)
  long_fins = max(y - @girth(x) - height + 0.015, max(x - front, -0.58 - x))

  tail_end = mix(-1 + y * y * 1.2, -0.86 - y * y * 3.6, smoothstep(0.6, 1, @change))
  spread = 0.07 + sqrt(max(-0.6 - x, 0)) * mix(0.25, 0.3, @change)
  min(long_fins, max(y - spread, max(x + 0.6, (max(tail_end, -1.14) - x) * 0.7)))
}

// A rainbow passes slowly from her nose to her tail, and leaves the male's colors behind it.
fn Figure.blend(self, female: Rgb, male: Rgb, point: Vec2, time: F32) -> Rgb {
  along = (1 - point.x) / 2.2 + sin(point.y * 14 + time * 2) * 0.02
  reached = @change * 3.6 - 0.05 - along
  shimmer = rainbow(point.x * 0.75 + point.y * 0.35 + time * 0.3) * 1.15
  female.mix(shimmer, smoothstep(0, 0.2, reached)).mix(male, smoothstep(2.3, 2.5, reached))
}

fn Figure.body_color(self, point: Vec2, pixel: F32, time: F32) -> Rgb {
  down = (point.y / max(@girth(point.x), 0.02)).clamp(-1, 1)
  skin = @blend(female_skin(point.x, down, @youth), male_skin(point.x, down), point, time)
  scales = sin(point.x * 60 + abs(sin(down * 7)) * 3) * smoothstep(0.04, 0.01, pixel)
  gloss = smoothstep(0.3, 0, abs(down + 0.55)) * 0.07
  lit = skin * (1.05 - down.powi(4) * 0.3 + scales * 0.07 * smoothstep(0.5, 0.4, point.x))
    + white * gloss

  // Wrasses row with the fins on their sides.
  from_shoulder = (point - vec2(0.42, 0.06)).rotate(direction(0.4 + sin(@stroke * 1.3) * 0.5))
  side_fin = coverage((from_shoulder * vec2(1, 2.4) + vec2(0.14, 0)).length() - 0.14, pixel * 2)
  with_eye(lit.mix(rgb(1, 0.85, 0.3), side_fin * 0.5), point, pixel)
}

fn with_eye(skin: Rgb, point: Vec2, pixel: F32) -> Rgb {
  from_eye = point - vec2(0.72, -0.045)
  skin
    .mix(rgb(1, 0.9, 0.7), coverage(from_eye.length() - 0.066, pixel))
    .mix(ink, coverage(from_eye.length() - 0.045, pixel))
    .mix(white, coverage((from_eye - vec2(0.014, -0.016)).length() - 0.012, pixel))
}

// She's yellow above and white below, with a dark stripe between. The young are paler.
fn female_skin(x: F32, down: F32, youth: F32) -> Rgb {
  back = rgb(1, 0.62, 0.01).mix(rgb(1, 0.9, 0.3), youth)
  stripe = smoothstep(0.2 + sin(x * 17) * 0.05, 0.08, abs(down - 0.05))
  back.mix(rgb(1, 0.95, 0.75), smoothstep(0.15, 0.5, down)).mix(rgb(0.16, 0.05, 0.01), stripe * 0.8)
}

// He has a blue head streaked with pink, a black and white collar, and a green body.
fn male_skin(x: F32, down: F32) -> Rgb {
  along = x + down * down * 0.05 + down * 0.03
  streaks = smoothstep(0.6, 0.95, sin(down * 7 + x * 9))
  head = rgb(0.02, 0.09, 1).mix(rgb(1, 0.1, 0.6), streaks * 0.65)
  flank = rgb(0.005, 0.6, 0.24).mix(rgb(0.25, 0.9, 0.1), smoothstep(-0.3, 1, down))
  collar = ink.mix(rgb(0.9, 0.97, 1), smoothstep(0.06, 0.04, abs(along - 0.3)))
  flank
    .mix(head, smoothstep(0.28, 0.32, along))
    .mix(collar, smoothstep(0.16, 0.14, abs(along - 0.3)))
}

fn Figure.fin_color(self, point: Vec2, time: F32) -> Rgb {
  is_tail = point.x < -0.6
  rays = sin(if is_tail { point.y / (point.x + 0.4) * 24 } else { point.x * 55 })
  rim = smoothstep(0.1, 0.2, abs(point.y))
  male = rgb(0.05, 0.55, 1).mix(rgb(0.95, 0.06, 0.6), rim)
  @blend(rgb(1, 0.68, 0.06), male, point, time) * (0.85 + rays * 0.15)
}

// ## Round about her

pub fn Figure.shadow_quad(self) -> Quad {
  Quad.rectangle(@at + vec2(1.2, 5), vec2(0.4 + abs(@facing) * 0.8, 0.4) * @length, 0)
}

pub fn Figure.shadow_at(self, uv: Vec2) -> Rgba {
  ink.with_alpha(smoothstep(0.5, 0.1, (uv - vec2(0.5, 0.5)).length()) * 0.4 * @opacity)
}

// A fish who is changing shines, so that she can be picked out from across the lagoon.
pub fn Figure.aura_quad(self) -> Quad {
  Quad.square(@at, if @is_changing() { @length * 1.25 } else { 0 })
}

// It's a ring of rainbow with rays outside it, and shade inside to set off her own colors.
pub fn Figure.aura_at(self, at: Vec2, sea: Water) -> Rgba {
  offset = (at - @at) / (@length * 1.25)
  (reach, angle) = (offset.length(), offset.y.atan2(offset.x + 0.0001))
  flicker = 0.5 + sin(angle * 23 + sea.time) * sin(angle * 9 - sea.time * 0.7) * 0.5
  shade = smoothstep(0.53, 0.4, reach)
  ring = smoothstep(0.06, 0, abs(reach - 0.55))
  rays = smoothstep(0.72 + flicker * 0.28, 0.5, reach).powi(2) * 0.5
  color = (rainbow(angle / tau + sea.time * 0.15) + white * 0.15).mix(rgb(0.01, 0.02, 0.1), shade)
  strength = smoothstep(0, 0.04, @change) * smoothstep(1, 0.96, @change)
  color.with_alpha(max(ring * 0.75, rays) * strength)
}
