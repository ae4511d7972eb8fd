import test_tabs { css, wait }
import ./sights { is_clear_of, journal_of }
import ./viewer { drag_juno_to, grow_at, open_page }

with test_tabs

const names_and_queues: Literal = ".tag .name, .tag .queue"

test "four lines and a tally keep clear of every reef's name and queue" {
  set_time_limit(480s)
  tab = open_page()
  drag_juno_to(tab, 180, 335)
  wait(25s)
  expect journal_of(tab).size == 4 and tab.has_text(css(".tally"), "In the wake of your move")
  expect is_clear_of(tab, ".journal", names_and_queues)
}

test "the journal keeps clear all through a cascade, in any common window of a computer" {
  set_time_limit(480s)
  tab = open_page()
  drag_juno_to(tab, 180, 335)

  // The Terraces is the nearest reef. When it's rich, its label is lower and its queue longer.
  if each(false, true) {
    grow_at(tab, 358, 584, held_for: 4s)
    expect tab.is_visible("The Terraces coral 10")
  }

  tab.press("f")
  for _ in 0..15 {
    for (width, height) in [(1280, 800), (1280, 720), (1366, 768), (1440, 900), (1920, 1080)] {
      tab.resize(width, height)
      wait(200ms)
      expect is_clear_of(tab, ".journal", names_and_queues)
    }
  }
}

test "a reef's name and its coral are at least 11 pixels, in a large window or on a phone" {
  set_time_limit(480s)
  tab = open_page()
  for (width, height) in [(1280, 800), (390, 800), (800, 390)] {
    tab.resize(width, height)
    wait(200ms)

    // A line is 1.2 times as tall as its letters, to the nearest 64th of a pixel.
    for line in tab.bounding_boxes(css(".tag .name, .tag small")) {
      expect line.height >= 11.0 * 1.2 - 1.0 / 64.0
    }
  }
}
