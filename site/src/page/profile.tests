import ../life/net
import ../life/trials { line_at, run }

test "the card gives a fish's place in her queue" {
  world = World.new()
  standings = line_at(world, 0)[..3].map(id => Profile.of(world, id)?.standing)
  expect standings
    == ["Head of Fan Garden", "Next in line at Fan Garden", "Behind 2 others at Fan Garden"]
  expect Profile.of(world, 999) is none
}

test "the card follows an heir through her wait and her change" {
  var world = World.new()
  [male, heir, ..] = line_at(world, 0) else panic("the group is too small")
  net.scoop(edit world, male)
  run(edit world, 4)
  expect Profile.of(world, male)?.standing == "In no group"
  expect Profile.of(world, heir)?.gauge?.label == "Unchallenged for 4 of 8 seconds"
  run(edit world, 18)
  gauge = Profile.of(world, heir)?.gauge else panic("she should be changing")
  expect gauge.label == "Becoming a male" and 0.49 < gauge.share < 0.52
}

test "the card of a junior who has waited too long stops at the end of the wait" {
  var world = World.new()
  for _ in 0..100 { world.society.tick() }
  expect Profile.of(world, line_at(world, 0)[1])?.gauge
    == Gauge { label: "Unchallenged for 8 of 8 seconds", share: 1.0 }
}

test "a scout's card compares the two reefs" {
  var world = World.new()
  id = line_at(world, 0)[3]
  travel.go_scouting(edit world, id, 0, 6)
  expect Profile.of(world, id)?.doing
    == "Looking at Bare Knuckle: coral 2, 0 rivals met so far. Fan Garden has coral 9 and 3 rivals."
}
