import shading { vec2 }
import ./cascade { Urge }
import ./growth
import ./net
import ./trials { drag_to_reef, keep_everyone_home, let_go_at, line_at, run, run_until, stage_move }

test "a story waits for its own press to be lifted, and keeps the time when that was" {
  var world = World.new()
  keep_everyone_home(edit world)
  _ = growth.grow_reef(edit world, world.lagoon.reefs[5].at)
  run(edit world, 3)
  expect waits(world, 1) == [] and end_of(world, 1) is none

  world.journal.lift_press()
  lifted_at = world.now
  expect end_of(world, 1) == lifted_at
  _ = growth.grow_reef(edit world, world.lagoon.reefs[5].at)
  run(edit world, 3)
  expect end_of(world, 1) == lifted_at and end_of(world, 2) is none
}

test "a story is over once a later move takes the last fish that it was waiting for" {
  var world = World.new()
  keep_everyone_home(edit world)
  junior = line_at(world, 0)[4]
  net.scoop(edit world, junior)
  expect waits(world, 1) == [Wait { who: junior, why: :in_net }]
  let_go_at(edit world, vec2(96, 110))
  expect waits(world, 1) == [Wait { who: junior, why: :adrift }]
  net.scoop(edit world, junior)
  expect end_of(world, 1) == 0 and end_of(world, 2) is none
}

test "a head who is displaced is no longer waited for, even if she comes to the head again" {
  var world = World.new()
  keep_everyone_home(edit world)
  [male, heir, ..] = line_at(world, 5) else panic("the group is too small")
  drag_to_reef(edit world, male, 5)
  expect end_of(world, 1) == 0

  net.scoop(edit world, male)
  expect end_of(world, 1) == 0 and waits(world, 1) == []
  expect waits(world, 2).has(Wait { who: heir, why: :yet_to_change })
}

test "a story waits for a head whom it had sent to look, since she goes if she's displaced" {
  var world = World.new()
  keep_everyone_home(edit world)
  [male, heir, ..] = line_at(world, 5) else panic("the group is too small")
  cause = stage_move(edit world)
  world.wrasses[heir].urge = Urge { reef: 4, stirred: 4, cause, link: 0 }
  world.wrasses[heir].next_trip_at = 0
  net.scoop(edit world, male)
  run(edit world, 5)
  expect waits(world, 1) == [Wait { who: heir, why: :sent_to_look }]

  is_displaced = each(false, true)
  if is_displaced { let_go_at(edit world, world.lagoon.reefs[5].at) }
  expect run_until(edit world, 60, later => end_of(later, 1) is not none)
  expect (world.society.fish[heir].sex == :female) == is_displaced
  expect world.journal.stories[1].stays + world.journal.stories[1].steps.size
    == (if is_displaced { 1 } else { 0 })
}

test "a story doesn't wait for a scout who has been called home, or count her as staying put" {
  var world = World.new()
  keep_everyone_home(edit world)
  [male, heir, ..] = line_at(world, 5) else panic("the group is too small")
  cause = stage_move(edit world)
  world.wrasses[heir].urge = Urge { reef: 4, stirred: 4, cause, link: 0 }
  world.wrasses[heir].next_trip_at = 0
  expect run_until(edit world, 20, later => later.society.fish[heir].place is :scouting(_))
  run(edit world, 4)

  net.scoop(edit world, male)
  run(edit world, 1)
  expect world.wrasses[heir].urge is not none and end_of(world, 1) is not none
  run(edit world, 30)
  expect world.journal.stories[1].steps == [] and world.journal.stories[1].stays == 0
}

test "a story waits for a changing fish who is let go beside a male, until one is driven off" {
  var world = World.new()
  keep_everyone_home(edit world)
  changing = line_at(world, 1)[0]
  drag_to_reef(edit world, changing, 5)
  expect waits(world, 1).has(Wait { who: changing, why: :with_male })
  expect run_until(edit world, 40, later => waits(later, 1).any(wait => wait.why == :adrift))
  expect world.journal.stories[1].steps.last()?.news is some(:driven_off(_, _, 5))
}
