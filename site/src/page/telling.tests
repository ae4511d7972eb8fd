import shading { vec2 }
import ../life/net
import ../life/trials { drag_to_reef, keep_everyone_home, run, run_until }

fn line_for(world: World) -> Text? { Telling.of(world, 1).put_back?.refusal }

// Juno has been let go on an empty reef, and nobody goes scouting.
fn after_drag() -> World {
  var world = World.new()
  keep_everyone_home(edit world)
  reef = world.add_reef(vec2(96, 100), 2)
  drag_to_reef(edit world, 0, reef)
  world
}

test "the button's line says that its fish is in the net again" {
  var world = after_drag()
  expect line_for(world) is none
  net.scoop(edit world, 0)
  expect line_for(world) == "Juno is in the net."
}

test "the button's line says that its fish is slipping away, and then that he has" {
  var world = after_drag()
  world.wrasses[0].departs_at = 0
  run(edit world, 1)
  expect line_for(world) == "Juno is slipping away."
  run(edit world, 7)
  expect line_for(world) == "Juno has slipped away."
}

test "the button is offered for as long as the story lasts, and then its line says what to do" {
  var world = after_drag()
  expect run_until(edit world, 300, later => line_for(later) is not none)
  expect Telling.of(world, 1).end == "Over after 8 s"
  expect line_for(world) == "This story is over. Drag Juno back instead."
}
