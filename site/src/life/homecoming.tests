import shading { vec2 }
import ./growth
import ./net
import ./trials { drag, drag_to_reef, keep_everyone_home, let_go_at, line_at, run, run_until }

const juno = 0
const sand = vec2(96, 100)

// Also checks that trying anyway does nothing.
fn refusal(world: World, move: Size) -> Verdict? {
  var tried = copy world
  put_back(edit tried, move)
  expect tried.society == world.society and tried.journal == world.journal
  expect tried.wrasses == world.wrasses and tried.net == world.net
  offer_of(world, move)?.verdict
}

test "a fish who is put back is in the middle of her old reef, as one more step of the same move" {
  var world = World.new()
  drag_to_reef(edit world, juno, 5)
  run(edit world, 10)
  before = copy world.journal
  expect offer_of(world, 1) == Offer { who: juno, verdict: :ready(0) }

  put_back(edit world, 1)
  expect line_at(world, 0).has(juno) and not line_at(world, 5).has(juno)
  expect world.wrasses[juno].body.at == world.lagoon.reefs[0].middle()
  expect world.journal.moves == 1
    and world.journal.tally == before.tally
    and before.tally?.changes == 1
  expect world.journal.entries[before.entries.size..].map(entry => entry.news)
    == [:put_back(juno, 0)]
  step = world.journal.stories[1].steps[before.stories[1].steps.size]
  expect step.news == :put_back(juno, 0) and step.after == 0 and step.who == juno
}

test "the lagoon goes on just as if she had been dragged back" {
  set_time_limit(120s)
  var world = World.new()
  drag(edit world, line_at(world, 0)[each(0, 1)], each(sand, world.lagoon.reefs[5].at))
  run(edit world, each(0, 2))
  id = offer_of(world, 1)?.who else panic("nobody was let go")

  var dragged = copy world
  put_back(edit world, 1)
  drag(edit dragged, id, world.lagoon.reefs[0].middle())
  dragged.wrasses[id].body = world.wrasses[id].body
  for _ in 0..60 {
    expect world.society == dragged.society
    expect world.wrasses.all((other, one) => one.body == dragged.wrasses[other].body)
    run(edit world, 1)
    run(edit dragged, 1)
  }
}

test "only a listed netting whose fish has been let go has an offer" {
  var world = World.new()
  expect refusal(world, 1) is none
  net.scoop(edit world, juno)
  _ = growth.grow_reef(edit world, world.lagoon.reefs[6].at)
  expect refusal(world, 1) is none and refusal(world, 2) is none

  let_go_at(edit world, sand)
  for _ in 0..6 { _ = growth.grow_reef(edit world, world.lagoon.reefs[6].at) }
  expect offer_of(world, 1)?.verdict == :ready(0)
  _ = growth.grow_reef(edit world, world.lagoon.reefs[6].at)
  expect refusal(world, 1) is none
}

test "each netting puts her back where it found her, and only once" {
  var world = World.new()
  drag_to_reef(edit world, juno, 5)
  drag_to_reef(edit world, juno, 2)
  put_back(edit world, 1)
  expect world.society.fish[juno].group() == 0
  put_back(edit world, 2)
  expect world.society.fish[juno].group() == 5
  expect refusal(world, 1) == :done_once and refusal(world, 2) == :done_once
}

test "a fish who had no group can't be put back" {
  var world = World.new()
  drag(edit world, juno, sand)
  drag_to_reef(edit world, juno, 5)
  expect refusal(world, 2) == :had_no_group
}

test "a fish who is in her old group isn't put back, even while she's out scouting" {
  var world = World.new()
  id = line_at(world, 0)[3]
  drag_to_reef(edit world, id, 0)
  expect refusal(world, 1) == :there_already(0)
  world.wrasses[id].next_trip_at = 0
  expect run_until(edit world, 30, later => later.society.fish[id].place == :scouting(0))
  expect refusal(world, 1) == :there_already(0)
}

test "a fish isn't taken out of the net, but can be put back while another is in it" {
  var world = World.new()
  drag_to_reef(edit world, juno, 5)
  net.scoop(edit world, juno)
  expect refusal(world, 1) == :in_net

  let_go_at(edit world, sand)
  net.scoop(edit world, 20)
  held = copy world.net
  put_back(edit world, 1)
  expect world.society.fish[juno].place == :home(0)
  expect world.net == held and world.society.fish[20].place == :netted
}

test "a fish who has begun to slip away isn't put back, though her story goes on" {
  var world = World.new()
  drag_to_reef(edit world, juno, 5)
  world.wrasses[juno].departs_at = 0
  run(edit world, 1)
  expect refusal(world, 1) == :slipping_away and ending.end_of(world, 1) is none
  run(edit world, 7)
  expect refusal(world, 1) == :gone and ending.end_of(world, 1) is none
}

test "a story that's over doesn't put its fish back, even before its end has been noted" {
  var world = World.new()
  keep_everyone_home(edit world)
  drag_to_reef(edit world, line_at(world, 0)[5], 2)
  expect refusal(world, 1) == :story_over and world.journal.stories[1].ended_at is none
  run(edit world, 1)
  expect refusal(world, 1) == :story_over and world.journal.stories[1].ended_at == 0
}
