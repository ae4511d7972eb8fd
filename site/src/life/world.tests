import ./homecoming
import ./observer { Observer }
import ./trials { drag_to_reef, line_at, run }

test "a new lagoon has 45 fish, with longer queues on richer coral and one change under way" {
  world = World.new()
  expect world.society.population() == 45
  expect line_at(world, 0).size > line_at(world, 3).size > line_at(world, 6).size
  expect world.society.fish.count((_, one) => one.sex == :male) == 6
  expect world.society.queue(1)[0].sex is :changing(_)
}

test "while the head of each group makes the rounds, nobody else begins to change" {
  var world = World.new(each(1..=3))
  run(edit world, 60)
  expect world.society.fish.count((_, one) => one.sex != :female) == 7
}

test "when a male disappears, the largest female of his group replaces him" {
  var world = World.new()
  reef = each(0, 2, 5)
  [male, heir, ..] = line_at(world, reef) else panic("the group is too small")
  world.remove_fish(male)
  run(edit world, 7)
  expect world.society.fish[heir].sex == :female
  run(edit world, 30)
  expect world.society.members(reef).filter(one => one.sex != :female).map(one => one.id) == [heir]
  expect world.society.fish[heir].sex == :male
}

test "fish grow by grazing, and faster on the richest reef than on the poorest" {
  var world = World.new()
  run(edit world, 30)
  (rich, poor) = (world.society.queue(0)[1], world.society.queue(6)[1])
  expect rich.eaten > poor.eaten > 0
}

// Somewhere on a reef, or else anywhere in the lagoon or a little outside it.
fn somewhere(world: World, edit luck: Rng) -> Vec2 {
  if luck.below(3) > 0 {
    return world.lagoon.reefs[luck.below(world.lagoon.reefs.size)].at
  }

  (x, y) = luck.float32_pair()
  Vec2 { x: x * 1.2 - 0.1, y: y * 1.2 - 0.1 } * world.lagoon.size
}

// A restless viewer, who nets a fish every ten seconds or so, and now and then grows some reef.
// A fish who is slipping away often catches their eye.
fn meddle(edit world: World, edit luck: Rng) {
  if world.net.held is not none {
    if luck.below(15) == 0 { world.net.hand = somewhere(world, edit luck) }
    if luck.below(30) == 0 { net.release(edit world) }
  } else if luck.below(70) == 0 {
    heads = line_at(world, luck.below(world.lagoon.reefs.size))
    anyone = world.wrasses.key_at(luck.below(world.wrasses.size))
    net.scoop(edit world, heads.get(luck.below(4)) else anyone)
  } else if luck.below(1500) == 0 {
    _ = growth.grow_reef(edit world, somewhere(world, edit luck))
  } else {
    leaving = world.wrasses.keys().first_where(id => world.wrasses[id].errand is :departing(_))
    if leaving is some(id) and luck.below(100) == 0 { net.scoop(edit world, id) }
  }

  net.carry(edit world, 0.1)
  growth.show(edit world, 0.1)
}

// Returns how many females began to change.
fn watch_with_viewer(seed: Int, is_tall: Bool, minutes: Int, puts_back: Bool = false) -> Int {
  var world = World.new(seed, is_tall: is_tall), luck = random.new(seed + 1)
  var observer = Observer.new(edit world)
  for _ in 0..minutes * 600 {
    observer.allow(edit world, (edit touched) => meddle(edit touched, edit luck))
    if puts_back and luck.below(30) == 0 {
      move = max(world.journal.moves - luck.below(8), 0)
      observer.allow(edit world, (edit touched) => homecoming.put_back(edit touched, move))
    }

    observer.watch(edit world)
    expect 34 <= world.society.population() <= 84
  }

  observer.changes
}

test "the rules hold at every tick of an hour with a restless viewer" {
  set_time_limit(240s)
  expect watch_with_viewer(each(1, 2), each(false, true), 60) > 90
}

test "the rules hold at every tick of an hour with a viewer who keeps putting fish back" {
  set_time_limit(240s)
  expect watch_with_viewer(3, each(false, true), 60, puts_back: true) > 45
}

test "the rules hold in any new lagoon" (seed: u32, is_tall: Bool) {
  set_time_limit(240s)
  _ = watch_with_viewer(seed, is_tall, 1)
}

test "the rules hold when every fish is piled on one reef, and the crowd spreads out again" {
  set_time_limit(120s)
  var world = World.new()
  pile = each(0, 6)
  for id in world.wrasses.keys() { drag_to_reef(edit world, id, pile) }

  expect line_at(world, pile).size == 45
  var observer = Observer.new(edit world)
  for _ in 0..3000 { observer.watch(edit world) }
  for reef in 0..7 { expect 1 <= line_at(world, reef).size <= 14 }
}

test "there are ten ticks a second, however long the steps are" {
  var world = World.new()
  steps_a_second = each(1, 8, 64)
  for _ in 0..5 * steps_a_second { world.step(1 / F32(steps_a_second)) }
  expect world.now == 50
  expect world.society.queue(1)[0].sex == :changing(112 + 50)
}
