import shading { vec2 }
import ../rules/choice { Prospect }
import ./growth
import ./journal { Known, Places }
import ./net
import ./travel
import ./trials { drag, drag_to_reef, let_go_at, line_at, run, run_until }
import ./world { World }

test "a story says what the viewer did, and a netting's goes on to say where she was let go" {
  var world = World.new()
  net.scoop(edit world, 0)
  expect world.journal.stories[1].deed == :netted(0, 0)

  for _ in 0..2 { _ = growth.grow_reef(edit world, vec2(96, 100)) }
  let_go_at(edit world, world.lagoon.reefs[5].at)
  expect world.journal.stories[1].deed == :let_go(0, 0, 5)
  expect world.journal.stories[2].deed == :planted(7)
  expect world.journal.stories[3].deed == :enriched(7)
}

test "a netting's story keeps the group that she came from, even if she was out scouting" {
  var world = World.new()
  id = line_at(world, 2)[3]
  travel.go_scouting(edit world, id, 2, 5)
  drag(edit world, id, vec2(96, 110))
  drag_to_reef(edit world, id, 4)
  expect world.journal.stories[1].deed == :let_go(id, 2, none)
  expect world.journal.stories[2].deed == :let_go(id, none, 4)
}

test "a male who is driven off settles after his eviction, and drives off the next after that" {
  var world = World.new()
  drag_to_reef(edit world, line_at(world, 0)[0], 2)
  run(edit world, 300)

  steps = world.journal.stories[1].steps
  evictions = steps.filter(step => step.news is :driven_off(_, _, _))
  [first, second, ..] = evictions else panic("only {evictions.size} were driven off")
  settling = steps[second.after - 1]
  expect first.after == 0 and steps[settling.after - 1] == first
  expect settling.who == first.who and settling.news is :settled(_, _)
}

test "what comes of a move that's no longer listed is gold, but is in no story" {
  var world = World.new()
  [male, heir, ..] = line_at(world, 0) else panic("the group is too small")
  drag_to_reef(edit world, male, 5)
  for _ in 0..8 { _ = growth.grow_reef(edit world, world.lagoon.reefs[6].at) }
  expect run_until(edit world, 30, later => later.society.fish[heir].sex != :female)

  change = News.began_changing(heir, 0)
  expect world.journal.stories.keys().sorted() == [2, 3, 4, 5, 6, 7, 8, 9]
  expect world.journal.entries.any(entry => entry.news == change and entry.cause.move() == 1)
  expect world.journal.stories.all((_, told) => told.steps.all(step => step.news != change))
}

fn transfer(from: ReefId, to: ReefId, after: Size) -> Step {
  prospect = Prospect { richness: 5, rivals: 0 }
  (left, joined) = (Known { reef: from, prospect }, Known { reef: to, prospect })
  Step { at: 0, who: 0, news: :transferred(0, left, joined, Places { from: 2, to: 1 }), after }
}

test "a chain leaves out other branches, and a route that's taken twice has both numbers" {
  var told = Story.new(:enriched(0), 0)
  for step in [transfer(1, 0, 0), transfer(2, 1, 1), transfer(0, 1, 1), transfer(1, 0, 3)] {
    _ = told.add(step)
  }

  expect told.chain_to(4) == [1, 3, 4] and told.chain_to(1) == [1]
  expect told.routes([1, 3, 4])
    == [Route { from: 1, to: 0, steps: [1, 4] }, Route { from: 0, to: 1, steps: [3] }]
}
