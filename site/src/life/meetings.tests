import ./net
import ./trials { line_at }
import ./wrasse { Errand, Visit }

// A new lagoon in which everyone has waited a tick, and nobody is anywhere near anyone else.
fn scattered() -> World {
  var world = World.new()
  world.society.tick()
  for id, edit wrasse in world.wrasses { wrasse.body.at = place(F32(id) * 100 + 100) }
  world
}

fn place(x: F32) -> Vec2 { Vec2 { x, y: 0 } }

fn wait_of(world: World, id: FishId) -> Int { world.society.fish[id].unchallenged }

test "fish meet when they're less than 7 apart, in any direction" {
  var world = scattered()
  [male, female, ..] = line_at(world, 0) else panic("the group is too small")
  (distance, do_meet) = each((F32(0), true), (F32(6.99), true), (F32(7.01), false))
  bearing = each(place(1), place(-1), Vec2 { x: 0, y: 1 }, Vec2 { x: 0.6, y: -0.8 })
  world.wrasses[male].body.at = place(0)
  world.wrasses[female].body.at = bearing * distance
  hold(edit world)
  expect wait_of(world, female) == (if do_meet { 0 } else { 1 })
}

test "fish meet whatever either is doing" {
  var world = scattered()
  [male, female, ..] = line_at(world, 0) else panic("the group is too small")
  world.wrasses[each(male, female)].errand =
    each(Errand.spawning(place(0)), Errand.visiting(Visit { reef: 1 }), Errand.homing(0))
  for id in [male, female] { world.wrasses[id].body.at = place(0) }
  hold(edit world)
  expect wait_of(world, female) == 0
}

test "a male holds back the female beside him, even in the tick when he's driven off" {
  var world = scattered()
  (winner, [loser, female, ..]) = (line_at(world, 0)[0], line_at(world, 6)) else panic("too few")
  world.settle(winner, 6, :nature)
  for (id, x) in [(winner, F32(-5)), (loser, F32(0)), (female, F32(5))] {
    world.wrasses[id].body.at = place(x)
  }

  hold(edit world)
  expect world.society.fish[loser].place == :adrift and wait_of(world, female) == 0
}

test "a visitor learns of a rival by meeting her, but not of one who's in the net" {
  var world = scattered()
  (visitor, rival) = (line_at(world, 6)[1], line_at(world, 0)[0])
  is_netted = each(false, true)
  if is_netted { net.scoop(edit world, rival) }
  for id in [visitor, rival] { world.wrasses[id].body.at = place(0) }
  hold(edit world)
  expect world.wrasses[visitor].rivals.has(rival) == not is_netted
  expect wait_of(world, visitor) == 1
}

test "a rival is forgotten 30 seconds after their last meeting" {
  var world = scattered()
  [male, female, ..] = line_at(world, 0) else panic("the group is too small")
  world.now = 1000
  introduce(edit world, male, female)
  for (now, remembers) in [(1299, true), (1300, false)] {
    world.now = now
    hold(edit world)
    expect world.wrasses[female].rivals.has(male) == remembers
  }
}
