import shading { Vec2, vec2 }
import test_tabs { BrowserTab, TestColor, css, open_blank_tab, open_tab, wait }
import ./life/world { World }
import ./life/wrasse
import ./rules/fish { Fish }

with test_tabs

// The window is 960 by 600, so each of the lagoon's units is 5 pixels.
fn open_lagoon() -> BrowserTab {
  tab = open_blank_tab()
  tab.add_gpu()
  tab.resize(960, 600)
  tab.visit("/")
  wait(50ms)
  tab
}

fn color_at(tab: BrowserTab, x: F64, y: F64) -> TestColor { tab.color_at(css("canvas"), x, y) }

test "the lagoon is turquoise in the shallows, and dark blue at its edge" {
  set_time_limit(120s)
  tab = open_lagoon()
  (shallow, deep) = (color_at(tab, 330.0, 300.0), color_at(tab, 4.0, 4.0))
  expect shallow.g > shallow.r + 40 and shallow.b > shallow.r + 40
  expect deep.b > deep.g and deep.g < shallow.g - 30
}

test "a browser without WebGPU is told so" {
  expect open_tab("/").is_visible("This page needs WebGPU.")
}

// How many of 49 points, spread over a square, have a color that passes the test.
fn count_around(tab: BrowserTab, x: F64, y: F64, reach: F64, passes: fn(TestColor) -> Bool) -> Int {
  var count = 0
  for k in 0..49 {
    (across, down) = (F64(k % 7) / 3.0 - 1.0, F64(k / 7) / 3.0 - 1.0)
    if passes(color_at(tab, x + across * reach, y + down * reach)) { count += 1 }
  }

  count
}

fn is_coral(color: TestColor) -> Bool { color.r > color.g + 25 }

test "a rich reef has far more coral than a poor one, and open sand has none" {
  set_time_limit(120s)
  tab = open_lagoon()
  rich = count_around(tab, 480.0, 326.0, 70.0, is_coral)
  poor = count_around(tab, 614.0, 122.0, 70.0, is_coral)
  expect rich > 12 and 0 < poor < rich / 2
  expect count_around(tab, 480.0, 520.0, 40.0, is_coral) == 0
}

fn color_in_lagoon(tab: BrowserTab, at: Vec2) -> TestColor {
  color_at(tab, F64(at.x) * 5.0, F64(at.y) * 5.0)
}

// The page starts with the same world as `World.new`, in which every fish faces right. `spot` is in
// half lengths from her middle.
fn color_on(tab: BrowserTab, world: World, one: Fish, spot: Vec2) -> TestColor {
  color_in_lagoon(tab, world.wrasses[one.id].body.at + spot * (wrasse.length_of(one) / 2))
}

// The large fish that no other overlaps at the start.
fn in_the_clear(world: World) -> List<Fish> {
  world.society.fish.values().filter(
    one => one.size > 5000
      and world.wrasses.all(
        (id, other) => id == one.id or not other.body.is_near(world.wrasses[one.id].body.at, 6.5)
      )
  )
}

fn is_yellow(color: TestColor) -> Bool { color.r > 200 and color.g > 150 and color.b < 130 }

test "a female is yellow, and a male has a blue head and a green body" {
  set_time_limit(120s)
  (tab, world) = (open_lagoon(), World.new())
  females = in_the_clear(world).filter(one => one.sex == :female)
  males = in_the_clear(world).filter(one => one.sex == :male)
  expect females.size >= 3 and males.size >= 1
  for one in females { expect is_yellow(color_on(tab, world, one, vec2(0, -0.15))) }
  for one in males {
    (head, flank) =
      (color_on(tab, world, one, vec2(0.56, 0)), color_on(tab, world, one, vec2(-0.15, 0)))
    expect head.b > 180 and head.b > head.g + 60
    expect flank.g > 180 and flank.g > flank.r + 60 and flank.g > flank.b + 40
  }
}

test "a fish who is changing has a rainbow along her body" {
  set_time_limit(120s)
  (tab, world) = (open_lagoon(), World.new())
  heir = world.society.queue(1)[0]
  colors = List.filled_by(12, k => color_on(tab, world, heir, vec2(F32(k) * 0.1 - 0.55, 0)))
  expect colors.any(color => color.r > 200 and color.g < 120)
  expect colors.any(color => color.g > 200 and color.r < 140)
  expect colors.any(color => color.b > 200 and color.g < 140)
}

test "the wheel zooms in on the middle reef, until its coral covers what was sand" {
  set_time_limit(120s)
  tab = open_lagoon()
  expect count_around(tab, 640.0, 330.0, 15.0, is_coral) == 0
  for _ in 0..4 { tab.scroll_by(css("canvas"), 0.0, -400.0) }
  wait(50ms)
  expect count_around(tab, 640.0, 330.0, 15.0, is_coral) > 10
}

fn point_at(tab: BrowserTab, at: Vec2) {
  tab.point_at(css("canvas"), F64(at.x) * 5.0, F64(at.y) * 5.0)
}

// Lets time pass without drawing, which is slow in a test, and then draws again.
fn skip(tab: BrowserTab, time: Duration) {
  tab.set_gpu_drawing(false)
  tab.set_frame_rate(5)
  wait(time)
  tab.set_gpu_drawing(true)
  wait(200ms)
}

fn is_wood(color: TestColor) -> Bool { color.r > 170 and color.r > color.g > color.b }

test "a fish who is dragged is carried in a net, which goes once she's let go" {
  set_time_limit(120s)
  (tab, world) = (open_lagoon(), World.new())
  female = in_the_clear(world).first_where(one => one.sex == :female) else panic("all are hidden")
  (sand, on_handle) = (vec2(96, 100), vec2(106.3, 90.9))
  expect not is_wood(color_in_lagoon(tab, on_handle))

  point_at(tab, world.wrasses[female.id].body.at)
  tab.pointer_down()
  point_at(tab, sand)
  skip(tab, 1s)
  expect is_wood(color_in_lagoon(tab, on_handle))
  expect count_around(tab, 480.0, 500.0, 6.0, is_yellow) > 3

  tab.pointer_up()
  skip(tab, 2s)
  expect not is_wood(color_in_lagoon(tab, on_handle))
  expect count_around(tab, 480.0, 500.0, 6.0, is_yellow) == 0
}

test "holding the coral tool on open sand grows a reef there" {
  set_time_limit(120s)
  tab = open_lagoon()
  tab.set_gpu_drawing(false)
  tab.click("Grow reef")
  point_at(tab, vec2(20, 98))
  tab.pointer_down()
  wait(3s)
  tab.pointer_up()
  skip(tab, 1s)
  expect count_around(tab, 100.0, 480.0, 45.0, is_coral) > 10
}
