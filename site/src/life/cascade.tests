import ./generations
import ./growth
import ./net
import ./trials { let_go_at, line_at, run, stage_move }

fn transfers_due_to_viewer(world: World) -> List<(ReefId, ReefId)> {
  world.journal.entries.filter_map(entry => match entry.news {
    :transferred(_, from, to, _) if entry.cause is :viewer(_) => some((from.reef, to.reef))
    else => none
  })
}

test "one vacancy sets off a chain of transfers, each from or to the reef that the last one stirred" {
  var world = World.new()
  vacant = each(0, 3, 4)
  run(edit world, 3)
  world.remove_fish(line_at(world, vacant)[0])
  move = stage_move(edit world)
  stir(edit world, vacant, move)
  run(edit world, 60)

  chain = transfers_due_to_viewer(world)
  expect chain.size >= 3
  var stirred = vacant
  for (from, to) in chain {
    expect from == stirred or to == stirred
    stirred = if from == stirred { to } else { from }
  }
}

fn is_stirred(world: World, reef: ReefId, by_viewer: Bool) -> Bool {
  world.wrasses.any(
    (_, one) => one.urge is some(urge)
      and urge.stirred == reef
      and (urge.cause != :nature) == by_viewer
  )
}

test "moving a fish stirs the reef that she leaves, and then the one that she joins" {
  var world = World.new()
  net.scoop(edit world, line_at(world, 0)[0])
  expect is_stirred(world, 0, by_viewer: true) and not is_stirred(world, 5, by_viewer: true)
  let_go_at(edit world, world.lagoon.reefs[5].at)
  expect is_stirred(world, 5, by_viewer: true)
}

test "richer coral stirs a reef, and so does the loss of an old fish" {
  var world = World.new()
  for _ in 0..3 { _ = growth.grow_reef(edit world, world.lagoon.reefs[5].at) }
  expect is_stirred(world, 5, by_viewer: true) and not is_stirred(world, 0, by_viewer: false)
  world.wrasses[line_at(world, 0)[0]].departs_at = 0
  generations.pass(edit world)
  expect is_stirred(world, 0, by_viewer: false)
}

test "netting a male sets off transfers even if his heir envies a richer reef, since she won't go" {
  var world = World.new()
  world.society.set_richness(3, 10)
  [male, heir, ..] = line_at(world, 6) else panic("the group is too small")
  net.scoop(edit world, male)
  run(edit world, 60)
  expect transfers_due_to_viewer(world).size >= 2
  expect world.society.fish[heir].group() == 6
}

test "a chain has 16 scouts at most if it goes back to any move, and 2 if it goes back to none" {
  var world = World.new()
  world.society.set_richness(5, 10)
  (earlier, latest) = (stage_move(edit world), stage_move(edit world))
  (cause, most) = each((earlier, 16), (latest, 16), (Cause.nature, 2))
  link = each(most - 1, most)
  stir(edit world, 5, cause, link: link)
  expect world.wrasses.any((_, wrasse) => wrasse.urge?.cause == cause) == (link < most)
}

test "a cascade dies down" {
  var world = World.new()
  world.remove_fish(line_at(world, 0)[0])
  move = stage_move(edit world)
  stir(edit world, 0, move)
  run(edit world, 240)
  expect world.wrasses.all((_, wrasse) => wrasse.urge?.cause.move() != move.move())
}

test "nothing is put down to a viewer who has done nothing" {
  var world = World.new()
  run(edit world, 120)
  expect world.journal.entries.size > 0
  expect world.journal.entries.all(entry => entry.cause == :nature)
}
