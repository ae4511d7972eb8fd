import ./trials { drag_to_reef, has_news, line_at, run, run_until }

// Unlike a `drag`, this gives the net's bag a second to catch up with the hand.
fn carry_to(edit world: World, place: Vec2) {
  world.net.hand = place
  for _ in 0..20 { carry(edit world, 0.05) }
}

test "a fish in the net belongs to no group, and joins the one where she's let go" {
  var world = World.new()
  id = line_at(world, 0)[3]
  scoop(edit world, id)
  expect world.society.fish[id].group() is none and world.society.population() == 45

  carry_to(edit world, world.lagoon.reefs[5].at)
  expect world.wrasses[id].body.is_near(world.lagoon.reefs[5].at, 1)
  release(edit world)
  expect line_at(world, 5).has(id) and not line_at(world, 0).has(id)
  expect world.society.population() == 45
}

test "a fish who is flicked across the lagoon lands on the reef, and doesn't change out of turn" {
  var world = World.new(is_tall: true)
  (from, to) = (each(0..7), each(0..7))
  id = line_at(world, from)[1]
  drag_to_reef(edit world, id, to)
  landed_at = world.wrasses[id].body.at
  run(edit world, 12)
  expect world.society.fish[id].sex == :female
  expect world.lagoon.reefs[to].is_in_range(landed_at)
}

test "a fish who is let go over sand finds a group for herself" {
  var world = World.new()
  id = line_at(world, 0)[3]
  scoop(edit world, id)
  carry_to(edit world, vec2(96, 110))
  release(edit world)
  expect world.society.fish[id].place == :adrift
  expect run_until(edit world, 60, later => later.society.fish[id].place is :home(_))
}

test "a fish who is let go joins a reef anywhere in its oval, but not just outside it" {
  var world = World.new()
  id = line_at(world, 0)[3]

  // Brain Rock's oval reaches 16.65 to either side, and 12.3 up and down.
  (offset, joins) = each(
    (vec2(16.5, 0), true),
    (vec2(-16.8, 0), false),
    (vec2(0, -12.2), true),
    (vec2(0, 12.5), false),
  )
  scoop(edit world, id)
  carry_to(edit world, world.lagoon.reefs[5].at - vec2(0, 2) + offset)
  release(edit world)
  expect world.society.fish[id].place == (if joins { :home(5) } else { :adrift })
}

test "a fish who is let go on a wide reef joins it, even where a small one's middle is nearer" {
  var world = World.new()
  id = line_at(world, 5)[3]
  _ = world.add_reef(vec2(96, 98.5), 2)
  scoop(edit world, id)
  carry_to(edit world, vec2(96, 81.5))
  release(edit world)
  expect world.society.fish[id].place == :home(0)
}

test "a male who is held in the net, even over his own reef, holds nobody back" {
  var world = World.new()
  [male, heir, ..] = line_at(world, 0) else panic("the group is too small")
  scoop(edit world, male)
  run(edit world, 9)
  expect world.journal.entries.any(
    entry => entry.news == :began_changing(heir, 0) and entry.cause is :viewer(_)
  )
}

test "if he's put back in time, nobody changes" {
  var world = World.new()
  scoop(edit world, line_at(world, 0)[0])
  run(edit world, 2)
  carry_to(edit world, world.lagoon.reefs[0].at)
  release(edit world)
  run(edit world, 20)
  expect not has_news(world, news => news is :began_changing(_, _))
}

test "an heir doesn't change once a male or a larger female has joined her, however late" {
  var world = World.new()
  [male, heir, ..] = line_at(world, 5) else panic("the group is too small")
  newcomer = line_at(world, 0)[each(0, 1)]
  world.remove_fish(male)
  expect run_until(edit world, 8, later => later.society.fish[heir].unchallenged == 79)

  // The newcomer is let go on the far side of the reef from her.
  middle = world.lagoon.reefs[5].middle()
  scoop(edit world, newcomer)
  carry_to(edit world, middle + (middle - world.wrasses[heir].body.at).normalize_or_zero() * 11)
  release(edit world)
  expect line_at(world, 5)[0] == newcomer
  run(edit world, 10)
  expect world.society.fish[heir].sex == :female and world.society.fish[newcomer].sex != :female
}

test "the net takes only one fish at a time" {
  var world = World.new()
  scoop(edit world, 20)
  scoop(edit world, 21)
  expect world.society.fish.filter((_, one) => one.place == :netted).keys() == [20]
}
