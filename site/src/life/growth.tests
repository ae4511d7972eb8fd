import random
import ./trials { line_at, run }

const open_sand = vec2(96, 100)

test "Grow reef plants a reef on open sand, and then enriches that one, up to a limit" {
  var world = World.new()
  expect grow_reef(edit world, open_sand)
  expect world.lagoon.reefs.size == 8 and world.lagoon.reefs[7].at == open_sand
  for _ in 0..8 { expect grow_reef(edit world, open_sand) }
  expect not grow_reef(edit world, open_sand)
  expect world.lagoon.reefs.size == 8 and world.society.corals[7].richness == 10
}

test "Grow reef enriches a wide reef, even where a small one's middle is nearer" {
  var world = World.new()
  _ = grow_reef(edit world, vec2(96, 98.5))
  _ = grow_reef(edit world, vec2(96, 81.5))
  expect (world.society.corals[0].richness, world.society.corals[7].richness) == (10, 2)
}

test "a rich new reef draws a group from its neighbors, and one of them becomes its male" {
  var world = World.new()
  for _ in 0..7 { _ = grow_reef(edit world, open_sand) }
  run(edit world, 90)
  expect line_at(world, 7).size >= 3
  expect world.society.queue(7)[0].sex == :male
}

test "wherever the viewer presses, reefs stay apart and inside the lagoon" (
  presses: List<(i16, i16)>,
) {
  var world = World.new()
  for (x, y) in presses { _ = grow_reef(edit world, vec2(F32(x % 260), F32(y % 180))) }
  for i, reef in world.lagoon.reefs {
    expect 10 < reef.at.x < 182 and 10 < reef.at.y < 110
    expect world.lagoon.reefs[..i].all(other => (other.at - reef.at).length() >= 31)
  }
}

test "a press in a reef's oval never goes to a reef whose oval it's outside" (seed: u32) {
  var world = World.new(), luck = random.new(seed)
  for _ in 0..60 {
    at = world.lagoon.random_place(edit luck)
    before = world.society.corals.map(coral => coral.richness)
    under = world.lagoon.reefs.filter(reef => reef.is_in_range(at)).map(reef => reef.id)
    _ = grow_reef(edit world, at)
    show(edit world, 1)
    if under.is_empty() { continue }
    expect world.lagoon.reefs.size == before.size
    for id, richness in before {
      expect under.has(id) or world.society.corals[id].richness == richness
    }
  }
}

test "there's room for five new reefs, and no more" {
  var world = World.new()
  for k in 0..400 {
    _ = grow_reef(edit world, vec2(F32(k % 20) * 10, F32(k / 20) * 6))
  }

  expect world.lagoon.reefs.size == 12
}

test "a reef that has been enriched thins again with the seasons" {
  var world = World.new()
  world.society.set_richness(6, 10)
  for turn in 0..150 {
    world.now = turn * season
    turn_seasons(edit world)
  }

  expect world.society.corals[6].richness <= 3 and world.society.corals[0].richness >= 8
}
