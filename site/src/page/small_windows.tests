// Reading stories in the smallest windows.
import random
import test_tabs { BrowserTab, css, wait }
import ./sights { is_clear_of, is_inside, shown }
import ./viewer { grow_at, open_paused, phone, run_for, swipe, tap_at }

with test_tabs

// Turns the wheel over the innermost of these boxes that cuts the target off, until none does.
fn can_reach(tab: BrowserTab, target: Str, boxes: [Literal]) -> Bool {
  for _ in 0..4 {
    name = boxes.first_where(box => not is_inside(tab, target, box, slack: 1.0)) else return true
    (wanted, box) = (tab.bounding_box(target), tab.bounding_box(css(name)))
    tab.scroll_by(
      css(name),
      overhang(wanted.x - box.x, wanted.width, box.width),
      overhang(wanted.y - box.y, wanted.height, box.height),
    )
  }

  false
}

fn overhang(start: F64, size: F64, room: F64) -> F64 {
  if start < 0.0 { start.floor() } else { max(start + size - room, 0.0).ceil() }
}

const round_story: List<Literal> = [".told", ".story [role=tabpanel]", ".story"]

fn can_choose(tab: BrowserTab, step: Str) -> Bool {
  if not can_reach(tab, step, [".steps"] + round_story) { return false }
  tab.tap(step)
  tab.attribute(step, "aria-pressed") == "true"
}

fn can_reach_moves(tab: BrowserTab) -> Bool {
  List
    .filled_by(tab.count(css(".story [role=tab]")), k => k + 1)
    .all(number => can_reach(tab, css(".story [role=tab]:nth-child({number})"), [
      ".story [role=tablist]",
      ".story",
    ]))
}

fn is_button_in_sight(tab: BrowserTab) -> Bool { is_inside(tab, css(".put-back button"), ".story") }

test "after three moves on a phone that's held sideways, each step can be seen whole and chosen" {
  set_time_limit(480s)
  tab = open_paused(on: phone(667, 331))
  tab.tap("Grow reef")
  for _ in 0..2 { tap_at(tab, 410, 70) }
  tab.tap("Net")
  swipe(tab, (287, 175), (144, 138))
  tab.tap("Story")
  run_for(tab, 12s)
  (width, height) = each((667, 331), (568, 320), (320, 568))
  tab.resize(width, height)
  wait(200ms)

  for sentence in ["Juno drove Kai from Brain Rock.", "Wren began to change at Fan Garden."] {
    expect can_choose(tab, css(".step", showing: sentence))
    expect is_button_in_sight(tab) and is_clear_of(tab, ".story", ".profile")
  }

  expect tab.count(css(".story [role=tab]")) == 3 and can_reach_moves(tab)
  expect can_reach(tab, css(".ending li", showing: "Kai"), [".ending"] + round_story)
  tab.tap("Put Juno back")
  expect can_choose(tab, css(".steps li:nth-child(3) .step")) and is_button_in_sight(tab)
  expect shown(tab) == "Juno to Brain Rock and back"
}

// These are the smallest, and those to either side of each size where the layout changes.
const sideways: List<(Int, Int)> = [
  (568, 320), (760, 320), (761, 320), (1280, 320), (568, 500), (568, 501), (568, 568), (701, 596),
  (703, 595), (703, 596), (1201, 501), (1280, 720),
]

const upright: List<(Int, Int)> = [
  (320, 568), (568, 569), (320, 776), (356, 1080), (360, 774), (360, 776), (390, 800),
]

// It has eight moves, many steps and waits, and a line beside its button.
fn open_long_story() -> BrowserTab {
  tab = open_paused(on: phone(390, 800))
  swipe(tab, (152, 354), (165, 125))
  for _ in 0..7 { grow_at(tab, 85, 260) }
  for key in ["s", "tab", "end"] { tab.press(key) }
  run_for(tab, 30s)
  tab.tap("Put Juno back")
  tab
}

test "in any window, all of a long story can be reached, with its button in sight and no card over it" {
  set_time_limit(480s)
  tab = open_long_story()
  var luck = random.new(1), windows = each(sideways, upright)
  for _ in 0..4 {
    (long, short) = (luck.between(568, 1000), luck.between(320, 568))
    windows.push(if windows[0].0 > windows[0].1 { (long, short) } else { (short, long) })
  }

  for (width, height) in windows {
    tab.resize(width, height)
    wait(200ms)
    heights = tab.bounding_boxes(css(".step")).map(box => box.height)
    tallest = (heights.find(heights.max() else 0.0) else 0) + 1
    expect 1 < tallest < heights.size
    for number in [1, tallest, heights.size] {
      expect can_choose(tab, css(".steps li:nth-child({number}) .step"))
      expect is_button_in_sight(tab) and is_clear_of(tab, ".story", ".profile")
    }

    expect can_reach(tab, css(".counts"), round_story) and can_reach_moves(tab)
    for line in [".ending p", ".ending li:last-child"] {
      expect can_reach(tab, css(line), [".ending"] + round_story) and is_button_in_sight(tab)
    }
  }
}
