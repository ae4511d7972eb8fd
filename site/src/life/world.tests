import ./trials { line_at, run }

test "a new lagoon has 45 fish, with longer queues on richer coral and one change under way" {
  world = World.new()
  expect world.society.population() == 45
  expect line_at(world, 0).size > line_at(world, 3).size > line_at(world, 6).size
  expect world.society.fish.count((_, one) => one.sex == :male) == 6
  expect world.society.queue(1)[0].sex is :changing(_)
}

test "while the head of each group makes the rounds, nobody else begins to change" {
  var world = World.new(each(1..=3))
  run(edit world, 60)
  expect world.society.fish.count((_, one) => one.sex != :female) == 7
}

test "when a male disappears, the largest female of his group replaces him" {
  var world = World.new()
  reef = each(0, 2, 5)
  [male, heir, ..] = line_at(world, reef) else panic("the group is too small")
  world.remove_fish(male)
  run(edit world, 7)
  expect world.society.fish[heir].sex == :female
  run(edit world, 30)
  expect world.society.members(reef).filter(one => one.sex != :female).map(one => one.id) == [heir]
  expect world.society.fish[heir].sex == :male
}

test "fish grow by grazing, and faster on the richest reef than on the poorest" {
  var world = World.new()
  run(edit world, 30)
  (rich, poor) = (world.society.queue(0)[1], world.society.queue(6)[1])
  expect rich.eaten > poor.eaten > 0
}
