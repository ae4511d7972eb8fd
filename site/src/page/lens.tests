const whole = Lens.new(vec2(192, 120), vec2(960, 600))

test "zooming in keeps the place under the pointer there" {
  var lens = whole
  lens.follow(Motion { x: 300.0, y: 200.0, scale: 2.0 })
  expect lens.scale() == 10
  expect (lens.place_under(vec2(300, 200)) - vec2(60, 40)).length() < 0.01
  expect (lens.point_of(vec2(60, 40)) - vec2(300, 200)).length() < 0.01
}

test "a drag moves the view, but never past the lagoon's edge" {
  var lens = whole
  lens.follow(Motion { x: 480.0, y: 300.0, scale: 2.0 })
  lens.follow(Motion { x: 580.0, y: 300.0, dx: 100.0 })
  expect lens.middle == vec2(86, 60)
  lens.follow(Motion { x: 900.0, y: 500.0, dx: 5000.0, dy: 5000.0 })
  expect lens.camera().top_left == Vec2.zero()
  lens.follow(Motion { x: 10.0, y: 10.0, scale: 0.01 })
  expect lens == whole
}

test "beside the panel the whole lagoon still fits, and the view goes back when that closes" {
  var lens = whole
  lens.follow(Motion { x: 300.0, y: 200.0, scale: each(1.0, 2.0) })
  before = lens
  lens.fit(lens.window, has_panel: true)
  expect (lens.point_of(before.camera().top_left).x - 380).abs() < 0.01
  expect (lens.point_of(before.place_under(vec2(960, 0))).x - 960).abs() < 0.01
  lens.fit(lens.window, has_panel: false)
  expect lens == before
}
