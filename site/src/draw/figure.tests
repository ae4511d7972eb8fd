test "a fish points the way she swims, and keeps her back on top" {
  goal = each(vec2(60, 0), vec2(-60, 0), vec2(-60, 40), vec2(60, -40))
  var swimmer = Wrasse.new(Vec2.zero(), :steady, 0, 1000)
  swimmer.body.aim(goal, 10)
  for _ in 0..120 { swimmer.body.swim(1.0 / 60.0) }

  quad = Figure.of(Fish.new(0, 9000), swimmer, 20).quad()
  expect quad.center == swimmer.body.at and quad.down.y > 0
  expect quad.across.normalize_or_zero().dot(goal.normalize_or_zero()) > 0.85
}
