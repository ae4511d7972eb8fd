import random
import shading { Quad, vec2 }
import ../life/trials { run }
import ./water { Water }

// The fishes' own shader says what's drawn. Its pixels are tiny here, so its edges are sharp.
fn paint_of(one: Figure, place: Vec2) -> F32 {
  Quad { center, across, down } = one.quad()
  (offset, right, bottom) = (place - center, down.perpendicular(), across.perpendicular())
  uv = vec2(offset.dot(right) / across.dot(right), offset.dot(bottom) / down.dot(bottom))
  if uv.x.abs() > 1 or uv.y.abs() > 1 { return 0 }
  one.color_at(uv * 0.5 + vec2(0.5, 0.5), Water.new(0.0, 0.001, vec2(192, 120)))?.a else 0
}

// Returns how many of the places were on one fish's body, in front of another fish.
fn press_all_round(world: World, edit luck: random.Rng) -> Int {
  figures = back_to_front(world)
  var overlaps = 0
  for k in 0..figures.size * 6 {
    (x, y) = luck.float32_pair()
    near = figures[k / 6].1
    place = near.at + vec2(x - 0.5, (y - 0.5) * 0.5) * (near.length * 1.4)
    drawn = figures.filter(((_, one)) => paint_of(one, place) > 0)
    (id, front) = drawn.last() else {
      expect fish_at(world, place, 5) == fish_near(world, place, 5)
      continue
    }

    // Fins, outlines and a fish who is fading let some of what's behind them through.
    if paint_of(front, place) == 1 {
      expect fish_at(world, place, 5) == id
      if drawn.size > 1 { overlaps += 1 }
    }
  }

  overlaps
}

test "a press takes the fish that's drawn in front there, or else the nearest" (seed: u32) {
  set_time_limit(120s)
  var world = World.new(seed, is_tall: seed % 2 == 1), luck = random.new(seed), overlaps = 0
  for _ in 0..6 {
    overlaps += press_all_round(world, edit luck)
    run(edit world, 3)
  }

  expect overlaps > 0
}

test "a fish who has mostly faded doesn't hide another, but can be pressed where she's alone" {
  var world = World.new()
  (male, female, place) = (0, 8, vec2(96, 105))
  world.wrasses[male].body.at = place
  world.wrasses[female].body.at = place + vec2(2.5, 0)

  // He fades out over his last 50 ticks.
  (ticks_left, on_both, on_him) =
    each<(Int, FishId, FishId?)>((30, male, male), (20, female, male), (0, female, none))
  world.wrasses[male].errand = :departing(ticks_left)
  expect fish_at(world, place + vec2(2, 0), 0) == on_both
  expect fish_at(world, place - vec2(2.8, 0), 0) == on_him
}

test "the nearest fish is only found if she's within reach" {
  world = World.new()
  expect fish_near(world, world.wrasses[20].body.at, 5) == 20
  expect fish_near(world, vec2(2, 2), 5) is none
}
