// Reading stories in the smallest windows.
import test_tabs { BoundingBox, BrowserTab, css, wait }
import ./viewer { open_paused_phone, run_for, shown, swipe, tap_at }

with test_tabs

fn holds(outer: BoundingBox, inner: BoundingBox) -> Bool {
  outer.x - 1.0 <= inner.x
    and inner.x + inner.width <= outer.x + outer.width + 1.0
    and outer.y - 1.0 <= inner.y
    and inner.y + inner.height <= outer.y + outer.height + 1.0
}

// Turns the wheel over the innermost of these boxes that cuts the target off, until none does.
fn can_reach(tab: BrowserTab, target: Str, boxes: [Literal]) -> Bool {
  for _ in 0..4 {
    wanted = tab.bounding_box(target)
    name = boxes.first_where(box => not holds(tab.bounding_box(css(box)), wanted)) else return true
    box = tab.bounding_box(css(name))
    tab.scroll_by(
      css(name),
      overhang(wanted.x - box.x, wanted.width, box.width),
      overhang(wanted.y - box.y, wanted.height, box.height),
    )
  }

  false
}

fn overhang(start: F64, size: F64, room: F64) -> F64 {
  if start < 0.0 { start.floor() } else { max(start + size - room, 0.0).ceil() }
}

fn can_choose(tab: BrowserTab, step: Str) -> Bool {
  if not can_reach(tab, step, [".steps", ".story [role=tabpanel]", ".story"]) { return false }
  tab.tap(step)
  tab.attribute(step, "aria-pressed") == "true"
}

fn can_reach_moves(tab: BrowserTab) -> Bool {
  List
    .filled_by(tab.count(css(".story [role=tab]")), k => k + 1)
    .all(number => can_reach(tab, css(".story [role=tab]:nth-child({number})"), [
      ".story [role=tablist]",
      ".story",
    ]))
}

fn is_button_in_sight(tab: BrowserTab) -> Bool {
  holds(tab.bounding_box(css(".story")), tab.bounding_box(css(".put-back button")))
}

fn is_clear_of_card(tab: BrowserTab) -> Bool {
  not tab.bounding_box(css(".profile")).overlaps(tab.bounding_box(css(".story")))
}

test "after three moves on a phone that's held sideways, each step can be seen whole and chosen" {
  set_time_limit(480s)
  tab = open_paused_phone(667, 331)
  tab.tap("Grow reef")
  for _ in 0..2 { tap_at(tab, 410, 70) }
  tab.tap("Net")
  swipe(tab, (287, 175), (144, 138))
  tab.tap("Story")
  run_for(tab, 12s)
  (width, height) = each((667, 331), (568, 320), (320, 568))
  tab.resize(width, height)
  wait(200ms)

  for sentence in ["Juno drove Kai from Brain Rock.", "Wren began to change at Fan Garden."] {
    expect can_choose(tab, css(".step", showing: sentence))
    expect is_button_in_sight(tab) and is_clear_of_card(tab)
  }

  expect tab.count(css(".story [role=tab]")) == 3 and can_reach_moves(tab)
  expect can_reach(tab, css(".ending li", showing: "Kai"), [".ending", ".story [role=tabpanel]"])
  tab.tap("Put Juno back")
  expect can_choose(tab, css(".steps li:nth-child(3) .step")) and is_button_in_sight(tab)
  expect shown(tab) == "Juno to Brain Rock and back"
}
