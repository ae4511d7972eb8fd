import ../rules/choice { Rivals }
import ./trials { has_news, keep_everyone_home, line_at, run, run_until }

// The last in line at the richest reef, who has had time to meet the others there.
fn junior_of(edit world: World) -> FishId {
  run(edit world, 15)
  keep_everyone_home(edit world)
  world.present_at(0).last()?.id else panic("the reef is empty")
}

test "a scout stays where the coral is as rich and the queue is shorter" {
  var world = World.new()
  id = junior_of(edit world)
  world.society.set_richness(6, 9)
  go_scouting(edit world, id, 0, 6)
  expect line_at(world, 0).has(id)

  expect run_until(edit world, 20, later => later.society.fish[id].place is :home(_))
  expect line_at(world, 6).has(id) and not line_at(world, 0).has(id)
  expect has_news(
    world,
    news => news is :transferred(who, from, to, _)
      and who == id
      and from.reef == 0
      and to.reef == 6,
  )
}

test "a scout counts the rivals that she meets, and goes home if the reef is worse" {
  var world = World.new()
  id = junior_of(edit world)
  world.society.set_richness(1, 1)
  go_scouting(edit world, id, 0, 1)
  expect known_to(world, id, 1).prospect.rivals == 0

  expect run_until(edit world, 20, later => later.wrasses[id].errand is :homing(_))
  rivals = world.present_at(1).count(one => one.outranks(world.society.fish[id]))
  expect known_to(world, id, 1).prospect.rivals == rivals > 4
  expect run_until(edit world, 10, later => later.society.fish[id].place == :home(0))
}

test "before she sets out, a scout meets all her seniors, so she knows how long her own queue is" {
  var world = World.new()
  keep_everyone_home(edit world)
  id = line_at(world, 0)[6]
  world.wrasses[id].rivals = Rivals()
  world.wrasses[id].next_trip_at = 0
  expect run_until(edit world, 25, later => later.society.fish[id].place == :scouting(0))
  expect world.wrasses[id].errand is :visiting(visit) and visit.fallback?.prospect.rivals == 6
}

test "a visitor waits for a rival who is out scouting, but not for a junior, and not for ever" {
  var world = World.new()
  id = line_at(world, 0)[5]
  (absent, ticks, waits) = each(
    (line_at(world, 2)[1], 20, true),
    (line_at(world, 2)[1], 150, false),
    (line_at(world, 2).last() else panic("the reef is empty"), 20, false),
  )
  go_scouting(edit world, absent, 2, 5)
  go_scouting(edit world, id, 0, 2)
  met = world.present_at(2).map(one => one.id)
  look_round(edit world, id, Visit { reef: 2, fallback: known_to(world, id, 0), met, ticks })
  expect (world.wrasses[id].errand is :visiting(_)) == waits
}

test "a scout isn't home again until she has swum back to her reef" {
  var world = World.new()
  id = line_at(world, 0)[3]
  go_scouting(edit world, id, 0, 5)
  world.wrasses[id].body.at = world.lagoon.reefs[5].at
  world.wrasses[id].errand = :homing(0)
  expect run_until(edit world, 15, later => later.society.fish[id].place == :home(0))
  expect world.wrasses[id].body.is_near(world.lagoon.reefs[0].at, 25)
}

test "a fish who is changing doesn't go scouting, even from behind a male" {
  var world = World.new()
  id = line_at(world, 1)[0]
  world.settle(id, 0, :nature)
  world.wrasses[id].body.at = world.lagoon.reefs[0].at
  world.wrasses[id].next_trip_at = 0
  expect not run_until(edit world, 15, later => later.society.fish[id].place != :home(0))
  expect world.society.fish[id].sex is :changing(_)
}

test "a fish who is changing, and has no group, looks for a territory as a male does" {
  var world = World.new()
  id = line_at(world, 1)[0]
  send_wandering(edit world, id, :nature)
  for reef in [0, 1] {
    world.wrasses[id].errand = :visiting(Visit { reef })
    decide(edit world, id, Visit { reef })
    errand = world.wrasses[id].errand
    expect if reef == 0 { errand is :wandering(_) } else { errand == :homing(1) }
  }
}

test "a largest female who is away when her male disappears is back in time to replace him" {
  var world = World.new()
  [male, heir, ..] = line_at(world, 0) else panic("the group is too small")
  go_scouting(edit world, heir, 0, 2)
  run(edit world, 3)
  world.remove_fish(male)
  run(edit world, 15)
  expect world.society.fish[heir].sex is :changing(_)
  expect world.society.members(0).count(one => one.sex != :female) == 1
}

test "a junior who is well into her wait doesn't take the place of an heir who is far from home" {
  var world = World.new()
  [male, heir, ..] = line_at(world, 5) else panic("the group is too small")
  go_scouting(edit world, heir, 5, 0)
  world.wrasses[heir].body.at = world.lagoon.reefs[0].at
  for _ in 0..45 { world.society.tick() }
  world.remove_fish(male)
  expect run_until(edit world, 20, later => later.society.queue(5)[0].sex != :female)
  expect line_at(world, 5)[0] == heir
}

test "of two males on one reef, the smaller is driven off" {
  var world = World.new()
  (larger, smaller) = (line_at(world, 0)[0], line_at(world, 6)[0])
  world.settle(larger, 6, :nature)
  expect run_until(edit world, 20, later => later.society.fish[smaller].place == :adrift)
  expect line_at(world, 6)[0] == larger
  expect has_news(world, news => news == :driven_off(smaller, larger, 6))
}

test "a female with no group finds one" {
  var world = World.new()
  id = line_at(world, 0)[3]
  credit.relocate(edit world, id, :adrift, :nature)
  rove(edit world, id)
  expect run_until(edit world, 60, later => later.society.fish[id].place is :home(_))
}

test "a female with no group sees two reefs, and joins the better, whichever she saw first" {
  var world = World.new()
  id = junior_of(edit world)

  // Brain Rock has a far shorter queue than Fan Garden, and now its coral is as rich.
  world.society.set_richness(5, 9)
  (first, second) = each((5, 0), (0, 5))
  world.society.relocate(id, :adrift)
  world.wrasses[id].errand = :visiting(Visit { reef: first })
  expect run_until(
    edit world,
    40,
    later => later.wrasses[id].errand is :visiting(visit) and visit.fallback is not none,
  )

  // She picks her second reef at random, so it's chosen for her here.
  :visiting(visit) = copy world.wrasses[id].errand else panic("she should be visiting")
  expect visit.reef != first and visit.fallback?.reef == first
  world.wrasses[id].errand = :visiting(Visit { ..visit, reef: second })
  expect run_until(edit world, 60, later => later.society.fish[id].group() is not none)
  expect world.society.fish[id].place == :home(5)
}

test "a roving male takes a smaller male's reef, but not a larger's, or one where a fish is changing" {
  var world = World.new()
  (reef, moves_in) = each((6, true), (0, false), (1, false))
  rover = line_at(world, 2)[0]
  world.society.relocate(rover, :adrift)
  world.wrasses[rover].body.at = world.lagoon.reefs[reef].at
  world.wrasses[rover].errand = :visiting(Visit { reef })
  expect run_until(edit world, 16, later => later.wrasses[rover].errand is not :visiting(_))
  expect (world.society.fish[rover].group() == reef or world.wrasses[rover].errand == :homing(reef))
    == moves_in
}
