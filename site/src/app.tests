import shading { Vec2, vec2 }
import test_tabs { BrowserTab, TestColor, css, open_tab, wait }
import ./draw/scenery
import ./draw/shoal
import ./draw/signs
import ./life/net
import ./life/world { World }
import ./life/wrasse
import ./page/lens { Lens }
import ./page/sights {
  gold_lines, has_arrow, is_inside, is_male_green, label_of, middle_of_label, standing_on_card,
}
import ./page/viewer { open_page, phone, small_computer, stop_drawing, tap_at, touch_at }
import ./rules/fish { Fish }

with test_tabs

fn open_lagoon() -> BrowserTab { open_page(on: small_computer, is_drawn: true) }

fn color_at(tab: BrowserTab, x: F64, y: F64) -> TestColor { tab.color_at(css("canvas"), x, y) }

test "the lagoon is turquoise in the shallows, and dark blue at its edge" {
  set_time_limit(480s)
  tab = open_lagoon()
  (shallow, deep) = (color_at(tab, 330.0, 300.0), color_at(tab, 4.0, 4.0))
  expect shallow.g > shallow.r + 40 and shallow.b > shallow.r + 40
  expect deep.b > deep.g and deep.g < shallow.g - 30
}

test "a browser without WebGPU is told so" {
  expect open_tab("/").is_visible("This page needs WebGPU.")
}

// How many of 49 points, spread over a square, have a color that passes the test.
fn count_around(tab: BrowserTab, x: F64, y: F64, reach: F64, passes: fn(TestColor) -> Bool) -> Int {
  var count = 0
  for k in 0..49 {
    (across, down) = (F64(k % 7) / 3.0 - 1.0, F64(k / 7) / 3.0 - 1.0)
    if passes(color_at(tab, x + across * reach, y + down * reach)) { count += 1 }
  }

  count
}

// Coral is anything from lavender to orange. Sand has far less red, and a yellow fish far less
// blue.
fn is_coral(color: TestColor) -> Bool { color.r > color.g + 6 and color.b > color.g - 60 }

test "a rich reef has far more coral than a poor one, and open sand has none" {
  set_time_limit(480s)
  tab = open_lagoon()
  rich = count_around(tab, 480.0, 326.0, 70.0, is_coral)
  poor = count_around(tab, 614.0, 122.0, 70.0, is_coral)
  expect rich > 12 and 0 < poor < rich / 2
  expect count_around(tab, 480.0, 520.0, 40.0, is_coral) == 0
}

fn color_in_lagoon(tab: BrowserTab, at: Vec2) -> TestColor {
  color_at(tab, F64(at.x) * 5.0, F64(at.y) * 5.0)
}

// The page starts with the same world as `World.new`, in which every fish faces right. `spot` is in
// half lengths from her middle.
fn color_on(tab: BrowserTab, world: World, one: Fish, spot: Vec2) -> TestColor {
  color_in_lagoon(tab, world.wrasses[one.id].body.at + spot * (wrasse.length_of(one) / 2))
}

// The large fish that no other overlaps at the start.
fn in_the_clear(world: World) -> List<Fish> {
  world.society.fish.values().filter(
    one => one.size > 5000
      and world.wrasses.all(
        (id, other) => id == one.id or not other.body.is_near(world.wrasses[one.id].body.at, 6.5)
      )
  )
}

fn is_yellow(color: TestColor) -> Bool { color.r > 200 and color.g > 150 and color.b < 130 }

test "a female is yellow, and a male has a blue head and a green body" {
  set_time_limit(480s)
  (tab, world) = (open_lagoon(), World.new())
  females = in_the_clear(world).filter(one => one.sex == :female)
  males = in_the_clear(world).filter(one => one.sex == :male)
  expect females.size >= 3 and males.size >= 1
  for one in females { expect is_yellow(color_on(tab, world, one, vec2(0, -0.15))) }
  for one in males {
    (head, flank) =
      (color_on(tab, world, one, vec2(0.56, 0)), color_on(tab, world, one, vec2(-0.15, 0)))
    expect head.b > 180 and head.b > head.g + 60
    expect is_male_green(flank)
  }
}

test "a fish who is changing has a rainbow along her body" {
  set_time_limit(480s)
  (tab, world) = (open_lagoon(), World.new())
  heir = world.society.queue(1)[0]
  colors = List.filled_by(12, k => color_on(tab, world, heir, vec2(F32(k) * 0.1 - 0.55, 0)))
  expect colors.any(color => color.r > 200 and color.g < 120)
  expect colors.any(color => color.g > 200 and color.r < 140)
  expect colors.any(color => color.b > 200 and color.g < 140)

  // The ring round her is red on her right, and green farther round.
  (right, lower_left) =
    (color_on(tab, world, heir, vec2(1.37, 0)), color_on(tab, world, heir, vec2(-0.66, 1.2)))
  expect right.r > right.g + 40 and lower_left.g > lower_left.r + 40
}

test "the wheel zooms in on the middle reef, until its coral covers what was sand" {
  set_time_limit(480s)
  tab = open_lagoon()
  expect count_around(tab, 640.0, 330.0, 15.0, is_coral) == 0
  for _ in 0..4 { tab.scroll_by(css("canvas"), 0.0, -400.0) }
  wait(50ms)
  expect count_around(tab, 640.0, 330.0, 15.0, is_coral) > 10
}

fn point_at(tab: BrowserTab, at: Vec2) {
  tab.point_at(css("canvas"), F64(at.x) * 5.0, F64(at.y) * 5.0)
}

// Lets time pass without drawing, which is slow in a test, and then draws again.
fn skip(tab: BrowserTab, time: Duration) {
  stop_drawing(tab)
  wait(time)
  tab.set_gpu_drawing(true)
  wait(200ms)
}

fn is_wood(color: TestColor) -> Bool { color.r > 170 and color.r > color.g > color.b }

test "a fish who is dragged is carried in a net, which goes once she's let go" {
  set_time_limit(480s)
  (tab, world) = (open_lagoon(), World.new())
  female = in_the_clear(world).first_where(one => one.sex == :female) else panic("all are hidden")
  (sand, on_handle) = (vec2(96, 100), vec2(106.3, 90.9))
  expect not is_wood(color_in_lagoon(tab, on_handle))

  point_at(tab, world.wrasses[female.id].body.at)
  tab.pointer_down()
  point_at(tab, sand)
  skip(tab, 1s)
  expect is_wood(color_in_lagoon(tab, on_handle))
  expect count_around(tab, 480.0, 500.0, 6.0, is_yellow) > 3

  tab.pointer_up()
  skip(tab, 2s)
  expect not is_wood(color_in_lagoon(tab, on_handle))
  expect count_around(tab, 480.0, 500.0, 6.0, is_yellow) == 0
}

test "holding Grow reef on open sand grows a reef there" {
  set_time_limit(480s)
  tab = open_lagoon()
  tab.set_gpu_drawing(false)
  tab.click("Grow reef")
  point_at(tab, vec2(20, 98))
  tab.pointer_down()
  wait(3s)
  tab.pointer_up()
  skip(tab, 1s)
  expect count_around(tab, 100.0, 480.0, 45.0, is_coral) > 10
}

test "the page counts the fish, and labels each reef with its coral and its queue" {
  set_time_limit(480s)
  (tab, world) = (open_lagoon(), World.new())
  expect tab.texts(css(".census li")) == ["38 females", "1 changing", "6 males"]
  expect tab.texts(css(".tag .name"))[..2] == ["Fan Garden coral 9", "Staghorn Rise coral 7"]
  expect tab.count(css(".tag .bead")) == 45 and tab.count(css(".tag .bead.male:first-child")) == 6

  for reef in 0..7 {
    expect tab.count(css(".tag:nth-of-type({reef + 1}) .bead")) == world.society.members(reef).size
  }

  expect (middle_of_label(tab, "Brain Rock") - 134.0).abs() < 2.0
  expect 280.0 < label_of(tab, "Brain Rock").y < 330.0
}

test "moving one male sets off a change and transfers, which the page tells of and draws" {
  set_time_limit(480s)
  (tab, world) = (open_lagoon(), World.new())
  tab.set_gpu_drawing(false)
  point_at(tab, world.wrasses[0].body.at)
  tab.pointer_down()
  point_at(tab, world.lagoon.reefs[5].at)
  tab.pointer_up()
  tab.set_frame_rate(5)
  wait(400ms)
  expect gold_lines(tab)[..2]
    == ["You netted Juno at Fan Garden.", "You let Juno go at Brain Rock."]
  expect tab.texts(css(".tally")) == ["In the wake of your move: 0 transfers, 0 changes"]

  skip(tab, 25s)
  expect tab.texts(css(".tally")) == ["In the wake of your move: 3 transfers, 1 change"]
  expect tab.is_visible("Sage moved to Anemone Bank, for a shorter wait.")
  (garden, bank, rise) = (world.lagoon.reefs[0], world.lagoon.reefs[3], world.lagoon.reefs[1])
  lens = Lens.new(world.lagoon.size, vec2(960, 600))
  expect has_arrow(tab, lens, garden.at, bank.at) and not has_arrow(tab, lens, garden.at, rise.at)
}

test "a tap on a fish shows its card without netting it, and a tap on sand puts the card away" {
  set_time_limit(480s)
  (tab, world) = (open_lagoon(), World.new())
  tab.set_gpu_drawing(false)
  point_at(tab, world.wrasses[0].body.at)
  tab.pointer_down()
  tab.pointer_up()
  point_at(tab, vec2(20, 98))
  wait(400ms)
  expect tab.has_text(css(".profile h2"), "Juno") and tab.has_text(css(".profile h2"), "male, 15.")
  expect standing_on_card(tab) == ["Head of Fan Garden"]
  expect gold_lines(tab) == []

  tab.pointer_down()
  tab.pointer_up()
  expect tab.count(css(".profile")) == 0
}

test "pausing holds the world still, and fast forward hurries it" {
  set_time_limit(480s)
  tab = open_lagoon()
  stop_drawing(tab)
  tab.press("p")
  wait(20s)
  expect tab.attribute("Pause", "aria-pressed") == "true" and tab.is_visible("1 changing")

  // The change that's under way at the start has 17 seconds to go.
  tab.click("Fast forward")
  wait(5s)
  expect tab.is_visible("0 changing") and tab.is_visible("7 males")

  tab.click("New lagoon")
  expect tab.is_visible("6 males") and tab.count(css(".journal li")) == 0
}

test "the help opens and closes" {
  set_time_limit(480s)
  tab = open_lagoon()
  tab.set_gpu_drawing(false)
  tab.click("How it works")
  expect tab.has_text(css("dialog"), "eight seconds")
  expect tab.has_text(css("dialog"), "Press Story")
  expect tab.has_text(css("dialog"), "a button that puts it back")
  expect tab.bounding_box(css("dialog h2")).y > 0.0
  tab.click("Back to the reef")
  expect tab.count(css("dialog")) == 0
}

test "the world carries on where it was after the GPU has been lost" {
  set_time_limit(480s)
  tab = open_lagoon()
  tab.set_gpu_drawing(false)
  tab.click("Grow reef")
  point_at(tab, vec2(20, 98))
  tab.pointer_down()
  tab.pointer_up()
  tab.lose_gpu(missing_for: 1s)
  skip(tab, 6s)
  expect tab.count(css(".tag")) == 8
  expect count_around(tab, 100.0, 480.0, 20.0, is_coral) > 2
}

fn is_grass(color: TestColor) -> Bool { color.g > color.b + 12 and color.r < 100 }

test "seagrass grows between the reefs, and the manta's shadow crosses the floor" {
  set_time_limit(480s)
  tab = open_lagoon()
  tufts = scenery.seagrass(World.new().lagoon)
    .filter(tuft => 70 < tuft.base.x < 120 and 90 < tuft.base.y < 104)
  for tuft in tufts.sorted_by(one => -one.height)[..3] {
    row = List.filled_by(16, k => tuft.base + vec2(F32(k) * 0.2 - 1.6, tuft.height * -0.55))
    expect row.any(at => is_grass(color_in_lagoon(tab, at)))
  }

  crossing = scenery.manta(World.new().lagoon, 31).center
  before = color_in_lagoon(tab, crossing)
  skip(tab, 30.8s)
  expect color_in_lagoon(tab, crossing).b < before.b - 20
}

test "at night the sand is dark, but the coral glows" {
  set_time_limit(480s)
  tab = open_lagoon()
  by_day = color_at(tab, 330.0, 300.0)
  tab.set_gpu_drawing(false)
  tab.click("Fast forward")
  skip(tab, 42s)
  expect color_at(tab, 330.0, 300.0).g < by_day.g * 2 / 3
  expect count_around(tab, 480.0, 326.0, 60.0, color => is_coral(color) and color.r > 140) > 8
}

test "on a phone, a pinch plants nothing, a tap does, and the controls fit" {
  set_time_limit(480s)
  tab = open_page(on: phone(390, 800))
  expect is_inside(tab, css(".toolbar"), "canvas")

  tab.tap("Grow reef")
  touch_at(tab, 60, 80)
  touch_at(tab, 120, 200, finger: 2)
  wait(400ms)
  tab.finger_up(finger: 2)
  tab.finger_up()
  expect gold_lines(tab) == []

  tap_at(tab, 195, 370)
  wait(400ms)
  expect gold_lines(tab) == ["You enriched Fan Garden."]
  tap_at(tab, 195, 370)
  expect tab.is_visible("That reef is as rich as coral can be.")
}

// Moves the page and a copy of its world on together, so the copy says where to look.
fn skip_both(tab: BrowserTab, edit world: World, frames: Int) {
  tab.set_gpu_drawing(false)
  wait(1s * (frames - 2) / 60)
  tab.set_gpu_drawing(true)
  wait(1s * 2 / 60)
  for _ in 0..frames { world.step(F32(1.0 / 60.0)) }
}

// The world as it is once `open_lagoon` has returned.
fn opened_world() -> World {
  var world = World.new()
  for _ in 0..2 { world.step(F32(1.0 / 60.0)) }
  world
}

fn is_white(color: TestColor) -> Bool { min(color.r, min(color.g, color.b)) > 190 }

test "a white ring closes round the heir of a netted male" {
  set_time_limit(480s)
  tab = open_lagoon()
  var world = opened_world()
  [male, heir, ..] = world.society.queue(0) else panic("the group is too small")
  point_at(tab, world.wrasses[male.id].body.at)
  tab.pointer_down()
  point_at(tab, vec2(20, 98))
  net.scoop(edit world, male.id)
  skip_both(tab, edit world, 240)

  // It's half closed, so it has reached her right and not her left.
  (at, radius) = (world.wrasses[heir.id].body.at, wrasse.length_of(heir) * 0.69)
  across = List.filled_by(10, k => radius - 1 + F32(k) * 0.2)
  expect across.any(reach => is_white(color_in_lagoon(tab, at + vec2(0.8, -0.6) * reach)))
  expect not across.any(reach => is_white(color_in_lagoon(tab, at + vec2(-0.8, -0.6) * reach)))
}

test "spawning leaves a cloud of pale eggs" {
  set_time_limit(480s)
  tab = open_lagoon()
  var world = opened_world(), ahead = opened_world(), frames = 0
  while ahead.eggs.is_empty() {
    ahead.step(F32(1.0 / 60.0))
    frames += 1
  }

  skip_both(tab, edit world, frames + 120)
  eggs = signs.under_fish(world).filter(one => (one.quad.center - world.eggs[0].at).length() < 5)
  expect eggs.count(one => is_white(color_in_lagoon(tab, one.quad.center))) > 15
}

fn is_blue(color: TestColor) -> Bool { color.b > 200 and color.r < 90 and color.g < 120 }

test "wherever the picture shows a male's blue head, a tap shows a male's card" {
  set_time_limit(480s)
  tab = open_lagoon()
  var world = opened_world(), tapped = 0
  for _ in 0..3 {
    skip_both(tab, edit world, 120)
    males = shoal.back_to_front(world).filter(((_, one)) => one.change == 1)
    heads = males
      .map(((_, male)) => male.at + male.quad().across * 0.47)
      .filter(head => is_blue(color_in_lagoon(tab, head)))
    tab.set_gpu_drawing(false)
    for head in heads {
      point_at(tab, head)
      tab.pointer_down()
      tab.pointer_up()
      expect tab.count(css(".profile .bead.male")) == 1
      tapped += 1
    }
  }

  expect tapped >= 12
}
