// How the story panel shares the window with the lagoon, and what choosing a step shows there.
import shading { Vec2, vec2 }
import test_tabs { BrowserTab, becomes_true, css, wait }
import ../life/world { World }
import ./lens { Lens }
import ./sights {
  has_arrow, has_card, is_clear_of, is_inside, journal_of, label_of, middle_of_label, point_along,
  shown,
}
import ./viewer {
  click_at, drag_juno_to, draw_a_frame, grow_at, lift_at, move_to, open_paused, phone, press_juno,
  run_for, swipe,
}

with test_tabs

fn hides_nothing(tab: BrowserTab) -> Bool {
  is_clear_of(tab, ".story", ".tag, .profile, .toolbar, .heading")
}

// A point on the reef that has this label.
fn point_on(tab: BrowserTab, name: Str) -> (Int, Int) {
  (middle_of_label(tab, name).to_int_clamped(), (label_of(tab, name).y - 45.0).to_int_clamped())
}

test "the panel hides no label, card or button, and the view goes back when it closes" {
  set_time_limit(480s)
  tab = open_paused()
  drag_juno_to(tab, 180, 335)

  // These are as far into the panel's corners as a reef can be.
  for y in [90, 630] { grow_at(tab, 4, y) }
  wait(200ms)
  before = tab.bounding_boxes(css(".tag"))
  tab.press("s")
  expect before.size == 9 and tab.count(css(".profile")) == 1 and hides_nothing(tab)
  tab.press("s")
  expect tab.bounding_boxes(css(".tag")) == before

  tab.press("s")
  for (width, height) in [(1920, 1080), (1000, 700), (1280, 800)] {
    tab.resize(width, height)
    wait(200ms)
    expect hides_nothing(tab)
  }

  tab.click("New lagoon")
  expect hides_nothing(tab)
}

test "both tools work where the reefs now are, while the panel is open" {
  set_time_limit(480s)
  tab = open_paused()
  press_juno(tab)
  move_to(tab, 600, 300)
  tab.press("s")
  (x, y) = point_on(tab, "Brain Rock")
  lift_at(tab, x, y)
  (left, top) = point_on(tab, "Bare Knuckle")
  grow_at(tab, left, top)
  wait(200ms)
  expect sights.titles(tab) == ["Enriched Bare Knuckle", "Juno to Brain Rock"]
}

test "the net stays with the pointer as the panel closes" {
  set_time_limit(480s)
  tab = open_paused()
  press_juno(tab)
  tab.press("s")
  move_to(tab, 180, 335)
  tab.press("s")
  tab.pointer_up()
  expect journal_of(tab).has("You let Juno go at Brain Rock.")
}

test "arrow keys in the panel go from move to move, and only move the view from outside it" {
  set_time_limit(480s)
  tab = open_paused()
  for x in [180, 819] {
    grow_at(tab, x, if x == 180 { 335 } else { 176 })
  }

  for key in ["+", "s"] { tab.press(key) }
  before = tab.bounding_boxes(css(".tag"))
  for key in ["left", "tab", "down", "right"] { tab.press(key) }
  expect shown(tab) == "Enriched Brain Rock"
  expect tab.bounding_boxes(css(".tag")) == before

  tab.press_in("Pause", "left")
  expect tab.bounding_boxes(css(".tag")) != before
}

test "on a phone the panel leaves over half the window, and any reef can be dragged into it" {
  set_time_limit(480s)
  tab = open_paused(on: phone(390, 800))
  for y in [70, 665] { grow_at(tab, 340, y) }
  run_for(tab, 1s)
  before = tab.bounding_boxes(css(".tag"))
  tab.tap("Story")
  panel = tab.bounding_box(css(".story"))
  expect before.size == 9 and panel.y > 400.0 and panel.x + panel.width <= 390.0
  expect is_clear_of(tab, ".story", ".toolbar")

  for reef in 0..9 {
    for _ in 0..4 {
      gap = 280.0 - tab.bounding_boxes(css(".tag"))[reef].y
      if gap.abs() > 20.0 {
        swipe(tab, (4, 200), (4, 200 + gap.to_int_clamped(-190, 190)))
      }
    }

    expect (tab.bounding_boxes(css(".tag"))[reef].y - 280.0).abs() <= 20.0
  }

  tab.tap("Story")
  expect tab.bounding_boxes(css(".tag")) == before
}

fn step(number: Int) -> Text { css(".steps li:nth-child({number}) .step") }

fn marked(tab: BrowserTab) -> List<Text> { tab.texts(css(".marked .step-number")) }

fn signposts(tab: BrowserTab) -> List<Text> { tab.texts(css(".signpost")) }

test "a step that's chosen by keyboard marks its chain, numbers its arrows and shows its card" {
  set_time_limit(480s)
  tab = open_paused()
  grow_at(tab, 640, 667)
  run_for(tab, 17s)
  tab.click(css(".tally"))
  tab.press("+")
  before = tab.bounding_boxes(css(".tag"))
  for key in ["tab", "tab", "down", "end", "up", "down", "enter"] { tab.press(key) }
  expect marked(tab) == ["1", "3"] and signposts(tab) == ["1"] and has_card(tab, "Billie")
  expect tab.bounding_boxes(css(".tag")) == before

  tab.press("space")
  expect marked(tab) == [] and signposts(tab) == [] and not has_card(tab, "Billie")
  tab.click(step(2))
  expect marked(tab) == ["1", "2"] and signposts(tab) == ["1", "2"] and has_card(tab, "Gale")
}

test "an eviction shows the card of the one driven off, and says so once he has slipped away" {
  set_time_limit(480s)
  tab = open_paused()
  drag_juno_to(tab, 180, 335)
  run_for(tab, 10s)
  tab.press("s")
  tab.click(step(1))
  expect marked(tab) == ["1"] and has_card(tab, "Kai") and tab.count(css(".loss")) == 0

  tab.press("f")
  expect becomes_true(120s, () => tab.is_visible("Kai has slipped away."))
  tab.click(step(2))
  expect has_card(tab, "Wren") and tab.count(css(".loss")) == 0
  tab.click(step(1))
  expect tab.count(css(".profile")) == 0 and tab.is_visible("Kai has slipped away.")
}

test "a chosen step is dropped by another story, a new move, a new lagoon or closing the panel" {
  set_time_limit(480s)
  tab = open_paused()
  grow_at(tab, 819, 176)
  grow_at(tab, 180, 335)
  run_for(tab, 10s)
  tab.press("s")
  tab.click(step(1))
  expect marked(tab) == ["1"] and signposts(tab) == ["1"]

  match each("story", "move", "lagoon", "close") {
    "story" => tab.click("Enriched Bare Knuckle")
    "move" => grow_at(tab, 900, 740)
    "lagoon" => tab.click("New lagoon")
    else => for _ in 0..2 { tab.press("s") }
  }

  wait(200ms)
  expect marked(tab) == [] and signposts(tab) == []
}

const beside_panel = Lens.new(vec2(192, 120), vec2(1280, 800), has_panel: true)

fn reef_at(id: Int) -> Vec2 { World.new().lagoon.reefs[id].at }

test "a story's three arrows are still there after two minutes, but only while it shows" {
  set_time_limit(480s)
  tab = open_paused()
  grow_at(tab, 180, 335)
  run_for(tab, 120s)
  tab.press("s")
  draw_a_frame(tab)
  (pipes, terraces, rock) = (reef_at(2), reef_at(4), reef_at(5))
  expect has_arrow(tab, beside_panel, pipes, rock)
  expect has_arrow(tab, beside_panel, terraces, pipes)
  expect has_arrow(tab, beside_panel, rock, terraces)
  expect not has_arrow(tab, beside_panel, rock, pipes)

  grow_at(tab, 900, 640)
  wait(200ms)
  draw_a_frame(tab)
  expect not has_arrow(tab, beside_panel, pipes, rock)
}

test "a chosen step leaves only the arrows that led to it, with its number on the way" {
  set_time_limit(480s)
  tab = open_paused()
  grow_at(tab, 640, 667)
  run_for(tab, 17s)
  tab.press("s")
  tab.click(step(3))
  draw_a_frame(tab)
  (terraces, rock, fans) = (reef_at(4), reef_at(5), vec2(96, 100))
  expect has_arrow(tab, beside_panel, terraces, fans)
  expect not has_arrow(tab, beside_panel, rock, terraces)
  (label, middle) =
    (tab.bounding_box(css(".signpost")), point_along(beside_panel, terraces, fans, 0.5))
  expect (label.x + label.width / 2.0 - F64(middle.x)).abs() < 2.0
  expect (label.y + label.height / 2.0 - F64(middle.y)).abs() < 2.0

  tab.click(step(3))
  draw_a_frame(tab)
  expect has_arrow(tab, beside_panel, terraces, fans)
  expect has_arrow(tab, beside_panel, rock, terraces)
}

// What the page and both stories say, a minute of the lagoon's time after two moves.
fn words_after_minute(is_reading: Bool) -> List<Text> {
  tab = open_paused()
  drag_juno_to(tab, 180, 335)
  grow_at(tab, 819, 176)
  tab.press("f")
  wait(3s)
  for round in 0..6 {
    if is_reading {
      tab.press("s")
      tab.click(if round % 2 == 0 { "Juno to Brain Rock" } else { "Enriched Bare Knuckle" })
      tab.click(step(1))
    }

    wait(1s)
    if is_reading { tab.press("escape") }
    wait(1s)
  }

  // A tap on sand puts the card away.
  tab.press("n")
  click_at(tab, 640, 2)
  var said: List<Text> = [tab.screen()]
  tab.press("s")
  for title in ["Juno to Brain Rock", "Enriched Bare Knuckle"] {
    tab.click(title)
    said.append(tab.texts(css(".story [role=tabpanel]")))
  }

  tab.close()
  said
}

test "a minute of reading stories leaves the lagoon, and the stories, as if nobody had looked" {
  set_time_limit(480s)
  expect words_after_minute(true) == words_after_minute(false)
}

test "on a phone, the title of the story that shows is scrolled into sight" {
  set_time_limit(480s)
  tab = open_paused(on: phone(390, 800))
  title = css(".story [aria-selected=true] span")
  for _ in 0..6 { grow_at(tab, 165, 120) }
  for key in ["s", "tab", "end", "s", "s"] { tab.press(key) }
  expect tab.count(css(".story [aria-selected=true]:last-child")) == 1
  expect is_inside(tab, title, ".story")

  grow_at(tab, 85, 260)
  wait(200ms)
  expect tab.count(css(".story [aria-selected=true]:first-child")) == 1
  expect is_inside(tab, title, ".story")
}
