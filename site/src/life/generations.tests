import ./net
import ./observer { Observer }
import ./travel
import ./trials { has_news, line_at, run, run_until }

test "an old male slips away, and a fry hatches to make up the number" {
  var world = World.new()
  male = line_at(world, 0)[0]
  world.wrasses[male].departs_at = 0
  run(edit world, 8)
  expect not world.society.fish.has(male) and has_news(world, news => news == :departed(male, 0))
  expect run_until(edit world, 60, later => later.society.fish.has(46))
  expect world.society.fish[46].sex == :female and world.society.fish[46].size == 250
}

test "a roving male grows old too" {
  var world = World.new()
  travel.send_wandering(edit world, 0, :nature)
  world.wrasses[0].departs_at = 0
  run(edit world, 8)
  expect not world.society.fish.has(0)
}

test "however much coral there is, spawning stops at 84 fish and eggs" {
  var world = World.new()
  for _ in 0..5 { _ = world.add_reef(vec2(96, 100), 10) }
  for _ in 45..83 { _ = world.add_fish(250, vec2(96, 100), :steady) }
  expect has_food_to_spare(world)
  world.eggs.push(Egg { at: vec2(96, 100), hatches_at: 60 })
  expect not has_food_to_spare(world)
}

test "not even a fish whose time has come is lost from the net" {
  var world = World.new()
  world.wrasses[0].departs_at = 0
  net.scoop(edit world, 0)
  run(edit world, 60)
  expect world.society.fish[0].place == :netted
}

test "the net doesn't take a fish at any time after he has begun to slip away" {
  var world = World.new()
  world.wrasses[0].departs_at = 0
  world.step(0.05)
  run(edit world, each(0..=8))
  net.scoop(edit world, 0)
  expect world.net.held is none and world.journal.tally is none
}

test "more coral comes to feed more fish" {
  var world = World.new()
  for reef in 0..7 { world.society.set_richness(reef, 10) }
  run(edit world, 300)
  expect world.society.population() > 55
}

test "left alone for an hour, the lagoon stays full, and only a group's largest female changes" {
  set_time_limit(120s)
  var world = World.new(each(1, 2)), changes = 0, last_largest = Map<FishId, Int>()
  var observer = Observer.new(edit world)
  for _ in 0..36_000 {
    for reef in 0..7 {
      females = world.society.members(reef).filter(one => one.sex == :female)
      if females.max_by(one => one.size) is some(largest) { last_largest[largest.id] = world.now }
    }

    observer.watch(edit world)
    expect 34 <= world.society.population() <= 56
    for entry in world.journal.entries {
      if entry.at == world.now and entry.news is :began_changing(who, reef) {
        expect last_largest.get(who) == world.now - 1
        expect world.society.members(reef).count(one => one.sex != :female) == 1
        changes += 1
      }
    }
  }

  expect changes > 60 and changes == observer.changes
  expect world.wrasses.keys().sorted() == world.society.fish.keys().sorted()
}
