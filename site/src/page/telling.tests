import shading { vec2 }
import ../life/net
import ../life/trials { run, run_until }

fn line_for(world: World) -> Text? { Telling.of(world, 1).put_back?.refusal }

// Juno has been let go on an empty reef, and nobody is free to be sent to look.
fn after_drag() -> World {
  var world = World.new()
  for _, edit wrasse in world.wrasses { wrasse.rests_until = 99_999 }
  net.scoop(edit world, 0)
  world.net.hand = world.lagoon.reefs[world.add_reef(vec2(96, 100), 2)].at
  net.release(edit world)
  world
}

test "the button's line says that its fish is in the net again" {
  var world = after_drag()
  expect line_for(world) is none
  net.scoop(edit world, 0)
  expect line_for(world) == "Juno is in the net."
}

test "the button's line says that its fish is slipping away, and then that he has" {
  var world = after_drag()
  world.wrasses[0].departs_at = 0
  run(edit world, 1)
  expect line_for(world) == "Juno is slipping away."
  run(edit world, 7)
  expect line_for(world) == "Juno has slipped away."
}

test "the button is offered for as long as the story lasts, and then its line says what to do" {
  var world = after_drag()
  expect run_until(edit world, 300, later => line_for(later) is not none)
  expect Telling.of(world, 1).end == "Over after 8 s"
  expect line_for(world) == "This story is over. Drag Juno back instead."
}
