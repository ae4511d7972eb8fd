// How the story panel shares the window with the lagoon.
import test_tabs { BrowserTab, css, wait }
import ./viewer {
  drag_juno_to, grow_at, journal_of, move_to, open_paused, open_phone, press_at, press_juno,
  run_for,
}

with test_tabs

fn hides_nothing(tab: BrowserTab) -> Bool {
  panel = tab.bounding_box(css(".story"))
  others = tab.bounding_boxes(css(".tag, .profile, .toolbar, .heading"))
  not others.any(other => other.overlaps(panel))
}

// A point on the reef that has this label.
fn point_on(tab: BrowserTab, name: Str) -> (Int, Int) {
  label = tab.bounding_box(css(".tag", showing: name))
  ((label.x + label.width / 2.0).to_int_clamped(), (label.y - 45.0).to_int_clamped())
}

test "the panel hides no label, card or button, and the view goes back when it closes" {
  set_time_limit(480s)
  tab = open_paused()
  drag_juno_to(tab, 180, 335)

  // These are as far into the panel's corners as a reef can be.
  for y in [90, 630] { grow_at(tab, 4, y) }
  wait(200ms)
  before = tab.bounding_boxes(css(".tag"))
  tab.press("s")
  expect before.size == 9 and tab.count(css(".profile")) == 1 and hides_nothing(tab)
  tab.press("s")
  expect tab.bounding_boxes(css(".tag")) == before

  tab.press("s")
  for (width, height) in [(1920, 1080), (1000, 700), (1280, 800)] {
    tab.resize(width, height)
    wait(200ms)
    expect hides_nothing(tab)
  }

  tab.click("New lagoon")
  expect hides_nothing(tab)
}

test "both tools work where the reefs now are, while the panel is open" {
  set_time_limit(480s)
  tab = open_paused()
  press_juno(tab)
  move_to(tab, 600, 300)
  tab.press("s")
  (x, y) = point_on(tab, "Brain Rock")
  move_to(tab, x, y)
  tab.pointer_up()
  (left, top) = point_on(tab, "Bare Knuckle")
  grow_at(tab, left, top)
  wait(200ms)
  expect tab.texts(css(".story [role=tab]")) == ["Enriched Bare Knuckle", "Juno to Brain Rock"]
}

test "the net stays with the pointer as the panel closes" {
  set_time_limit(480s)
  tab = open_paused()
  press_juno(tab)
  tab.press("s")
  move_to(tab, 180, 335)
  tab.press("s")
  tab.pointer_up()
  expect journal_of(tab).has("You let Juno go at Brain Rock.")
}

test "arrow keys in the panel go from move to move, and only move the view from outside it" {
  set_time_limit(480s)
  tab = open_paused()
  for x in [180, 819] {
    grow_at(tab, x, if x == 180 { 335 } else { 176 })
  }

  for key in ["+", "s"] { tab.press(key) }
  before = tab.bounding_boxes(css(".tag"))
  for key in ["left", "tab", "down", "right"] { tab.press(key) }
  expect tab.texts(css(".story [aria-selected=true]")) == ["Enriched Brain Rock"]
  expect tab.bounding_boxes(css(".tag")) == before

  tab.press_in("Pause", "left")
  expect tab.bounding_boxes(css(".tag")) != before
}

fn drag_by(tab: BrowserTab, down: F64) {
  tab.finger_down(css("canvas"), 4.0, 200.0)
  tab.finger_move(css("canvas"), 4.0, 200.0 + down)
  tab.finger_up()
}

test "on a phone the panel leaves over half the window, and any reef can be dragged into it" {
  set_time_limit(480s)
  tab = open_phone()
  tab.press("p")
  for y in [70, 665] { grow_at(tab, 340, y) }
  run_for(tab, 1s)
  before = tab.bounding_boxes(css(".tag"))
  tab.tap("Story")
  panel = tab.bounding_box(css(".story"))
  expect before.size == 9 and panel.y > 400.0 and panel.x + panel.width <= 390.0
  expect not panel.overlaps(tab.bounding_box(css(".toolbar")))

  for reef in 0..9 {
    for _ in 0..4 {
      gap = 280.0 - tab.bounding_boxes(css(".tag"))[reef].y
      if gap.abs() > 20.0 { drag_by(tab, gap.clamp(-190.0, 190.0)) }
    }

    expect (tab.bounding_boxes(css(".tag"))[reef].y - 280.0).abs() <= 20.0
  }

  tab.tap("Story")
  expect tab.bounding_boxes(css(".tag")) == before
}
