// Chooses the marks that show what's going on. They have no state of their own, since the world and
// the time say where each one is.
import math { pi, tau }
import shading { Rgb, Vec2, direction, fract, random, rgb, saturate, smoothstep, vec2, white }
import ../life/generations { Egg }
import ../life/journal { Entry }
import ../life/lagoon { Reef }
import ../life/story { Route }
import ../life/world { World }
import ../life/wrasse
import ../rules/fish { Fish, ReefId, ticks_per_second }
import ./figure { rainbow }
import ./mark { Mark, gold, pale }

fn seconds_since(world: World, tick: Int) -> F32 {
  max(world.clock() - F32(tick), 0) / F32(ticks_per_second)
}

// While a story shows, its routes take the place of all other arrows.
pub fn under_fish(world: World, routes: List<Route>? = none) -> List<Mark> {
  var marks = List<Mark>()
  for reef in world.lagoon.reefs {
    add_plankton(edit marks, world, reef)
    add_ripples(edit marks, world, reef)
  }

  if routes is some(story_routes) {
    for route in story_routes { add_route(edit marks, world, route) }
  } else {
    for entry in world.journal.entries { add_trail(edit marks, world, entry) }
  }

  for egg in world.eggs { add_spawn(edit marks, world, egg) }
  marks
}

pub fn over_fish(world: World) -> List<Mark> {
  var marks = List<Mark>()
  for reef in world.lagoon.reefs { add_countdown(edit marks, world, reef) }
  for entry in world.journal.entries { add_burst(edit marks, world, entry) }
  for _, one in world.society.fish {
    if one.sex is :changing(_) { add_sparkles(edit marks, world, one) }
    if one.place is :scouting(_) { add_wake(edit marks, world, one) }
  }

  marks
}

// ## Reefs

// The specks that rise from a reef are the food in its larder.
fn add_plankton(edit marks: List<Mark>, world: World, reef: Reef) {
  specks = F32(world.society.corals[reef.id].food) / 60
  for k in 0..specks.ceil().to_int_clamped(0, 60) {
    seed = reef.id * 1000 + k * 3
    life = fract(F32(world.time) * 0.07 + random(seed))
    start = reef.at + vec2((random(seed + 1) * 2 - 1) * reef.radius(), 4 - random(seed + 2) * 10)
    at = start + vec2((life * 7 + F32(k)).sin() * 1.2, life * -11)
    glow = (life * pi).sin() * saturate(specks - F32(k))
    marks.push(mark.dot(at, 0.32, rgb(1, 0.95, 0.7).with_alpha(glow * 0.8)))
  }
}

// Gold rings spread from each reef that the viewer's move reaches.
fn add_ripples(edit marks: List<Mark>, world: World, reef: Reef) {
  age = seconds_since(world, reef.disturbed_at else return)
  for k in 0..2 {
    spread = (age - F32(k) * 0.5) / 2.6
    if not (0 < spread < 1) { continue }
    radius = reef.radius() + spread.sqrt() * 16
    marks.push(mark.ring_on_floor(reef.at, radius, gold.with_alpha((1 - spread).powi(2) * 0.8)))
  }
}

const gold_arrow_size: F32 = 1.5

// Arrows flow along the way that a fish has moved. Those that go back to the viewer are gold, and
// last long enough for a whole chain to show at once.
fn add_trail(edit marks: List<Mark>, world: World, entry: Entry) {
  :transferred(_, from, to, _) = entry.news else return
  (color, size, life) = if entry.cause is :viewer(_) {
    (gold, gold_arrow_size, F32(36))
  } else {
    (pale, F32(1), F32(7))
  }

  age = seconds_since(world, entry.at)
  if age > life { return }

  add_arrows(
    edit marks,
    ends_of(world, from.reef, to.reef),
    color,
    size,
    age,
    along => smoothstep(0, 0.2, age - along) * smoothstep(life, life * 0.5, age),
  )
}

// A story's arrows never fade.
fn add_route(edit marks: List<Mark>, world: World, route: Route) {
  ends = ends_of(world, route.from, route.to)
  add_arrows(edit marks, ends, gold, gold_arrow_size, F32(world.time), _ => 1)
}

pub fn middle_of(world: World, route: Route) -> Vec2 {
  (start, end) = ends_of(world, route.from, route.to)
  on_arc(start, end, 0.5)
}

fn ends_of(world: World, from: ReefId, to: ReefId) -> (Vec2, Vec2) {
  (world.lagoon.reefs[from].middle(), world.lagoon.reefs[to].middle())
}

// `fade_at` is given how far along the way an arrow is, from 0.0 to 1.0.
fn add_arrows(
  edit marks: List<Mark>,
  way: (Vec2, Vec2),
  color: Rgb,
  size: F32,
  age: F32,
  fade_at: fn(F32) -> F32,
) {
  (start, end) = way
  count = ((end - start).length() / 3).to_int_clamped(1, 99)
  for k in 0..count {
    along = (F32(k) + fract(age * 1.2)) / F32(count)
    at = on_arc(start, end, along)
    heading = (on_arc(start, end, along + 0.01) - at).normalize_or_zero()
    ends = smoothstep(0.1, 0.3, along) * smoothstep(0.92, 0.75, along)
    fade = fade_at(along)
    marks.push(mark.arrow(at, heading * size, color.with_alpha(ends * fade * size * 0.6)))
  }
}

// It bows to one side, so that trails in opposite directions don't overlap.
fn on_arc(start: Vec2, end: Vec2, along: F32) -> Vec2 {
  start.mix(end, along) + (end - start).perpendicular() * (along * (1 - along) * 0.45)
}

fn add_spawn(edit marks: List<Mark>, world: World, egg: Egg) {
  age = seconds_since(world, egg.hatches_at - generations.hatching_ticks)
  for k in 0..36 {
    outward = direction(F32(k) * 2.4 + age * 0.1) * (random(k) * age.sqrt() * 3.4)
    color = rgb(1, 0.9, 0.85).with_alpha(smoothstep(6, 2, age) * 0.9)
    marks.push(mark.dot(egg.at + outward, 0.42, color))
  }
}

// ## Fish

// A ring closes round a female who has nobody above her, as her wait runs out.
fn add_countdown(edit marks: List<Mark>, world: World, reef: Reef) {
  queue = world.society.queue(reef.id)
  head = queue.first() else return
  if head.sex != :female or head.size < fish.mature_size or head.unchallenged == 0 { return }

  waited = F32(head.unchallenged) / F32(fish.long_enough)
  at = world.wrasses[head.id].body.at
  marks.push(mark.ring(at, wrasse.length_of(head) * 0.69, white.with_alpha(0.9), sweep: waited))
}

fn add_sparkles(edit marks: List<Mark>, world: World, one: Fish) {
  body = world.wrasses[one.id].body
  for k in 0..14 {
    life = fract(F32(world.time) * 0.45 + F32(k) / 14)
    at = body.at + direction(F32(k) * 2.4) * (4 + life * 6) - body.velocity * (life * 0.4)
    color = rainbow(F32(k) / 14).mix(white, 0.35).with_alpha((life * pi).sin())
    marks.push(mark.star(at, 1.5 - life * 0.6, color))
  }
}

// A burst of stars greets a new male.
fn add_burst(edit marks: List<Mark>, world: World, entry: Entry) {
  :became_male(who) = entry.news else return
  spread = seconds_since(world, entry.at) / 2.5
  if spread >= 1 or not world.wrasses.has(who) { return }

  for k in 0..30 {
    outward = direction(F32(k) / 30 * tau) * (4 + spread.sqrt() * F32(9 + k % 3 * 3))
    color = rainbow(F32(k) / 30).mix(white, 0.25).with_alpha(1 - spread * spread)
    marks.push(mark.star(world.wrasses[who].body.at + outward, 2 - spread, color))
  }
}

// A scout leaves a wake, which is gold if the viewer's move has sent her.
fn add_wake(edit marks: List<Mark>, world: World, one: Fish) {
  swimmer = world.wrasses[one.id]
  color = if swimmer.urge?.cause is some(:viewer(_)) { gold } else { pale }
  back = swimmer.body.velocity * -0.09
  tail = swimmer.body.at + back.normalize_or_zero() * (wrasse.length_of(one) * 0.5)
  for k in 0..7 {
    behind = F32(k) + fract(F32(world.time) * 4)
    at = tail + back * behind + back.perpendicular() * ((behind - swimmer.body.stroke).sin() * 0.3)
    marks.push(mark.dot(at, 0.65 - behind * 0.05, color.with_alpha(0.9 - behind / 8)))
  }
}
