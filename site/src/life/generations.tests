import ./net
import ./trials { has_news, line_at, run, run_until }

test "an old male slips away, and a fry hatches to make up the number" {
  var world = World.new()
  male = line_at(world, 0)[0]
  world.wrasses[male].departs_at = 0
  run(edit world, 8)
  expect not world.society.fish.has(male) and has_news(world, news => news == :departed(male, 0))
  expect run_until(edit world, 60, later => later.society.fish.has(46))
  expect world.society.fish[46].sex == :female and world.society.fish[46].size == 250
}

test "not even a fish whose time has come is lost from the net" {
  var world = World.new()
  world.wrasses[0].departs_at = 0
  run(edit world, 3)
  net.scoop(edit world, 0)
  run(edit world, 60)
  expect world.society.fish[0].place == :netted
}

test "more coral comes to feed more fish" {
  var world = World.new()
  for reef in 0..7 { world.society.set_richness(reef, 10) }
  run(edit world, 300)
  expect world.society.population() > 55
}

test "left alone for an hour, the lagoon stays full, and only the head of a group ever changes" {
  set_time_limit(120s)
  var world = World.new(each(1, 2)), changes = 0
  for _ in 0..36_000 {
    world.step(0.1)
    expect 34 <= world.society.population() <= 56
    for entry in world.journal.entries {
      if entry.at == world.now and entry.news is :began_changing(who, reef) {
        expect line_at(world, reef)[0] == who
        expect world.society.members(reef).count(one => one.sex != :female) == 1
        changes += 1
      }
    }
  }

  expect changes > 60
  expect world.wrasses.keys().sorted() == world.society.fish.keys().sorted()
}
