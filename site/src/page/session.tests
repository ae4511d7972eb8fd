import test_tabs { BrowserTab, css, wait }
import ./sights { standing_on_card }
import ./viewer { click_at, drag_juno_to, lift_at, open_page, press_at, slide_to, touch_at }

with test_tabs

test "a move that's made during a pause still stands afterward" {
  set_time_limit(480s)
  tab = open_page()
  tab.click("Pause")
  drag_juno_to(tab, 180, 335)
  tab.click("Pause")
  wait(400ms)
  expect standing_on_card(tab) == ["Head of Brain Rock"]
}

// This takes 4 seconds, and leaves the view as it was. No fish swims at the top of the window.
fn look_about(tab: BrowserTab, x: Int, y: Int) {
  press_at(tab, x, y)
  wait(1s)
  tab.scroll_by(css("canvas"), 0.0, -300.0)
  wait(1s)
  tab.pointer_up()

  for tool in ["g", "n"] {
    for key in [tool, "left", "0"] { tab.press(key) }
    press_at(tab, 640, 2)
    lift_at(tab, x, y)

    touch_at(tab, x, y)
    touch_at(tab, 640, 600, finger: 2)
    slide_to(tab, x, 20)
    wait(1s)
    tab.finger_up(finger: 2)
    slide_to(tab, 180, 335)
    tab.finger_up()
  }

  tab.press("0")
}

fn screen_after_minute(is_looking: Bool) -> Text {
  tab = open_page()
  for round in 0..15 {
    if is_looking { look_about(tab, 528 + round * 15, 424 - round * 3) } else { wait(4s) }
  }

  // A tap on sand puts the card away.
  click_at(tab, 640, 2)
  wait(200ms)
  shown = tab.screen()
  tab.close()
  shown
}

test "a minute of reading cards and moving the view leaves the lagoon as if it were left alone" {
  set_time_limit(480s)
  expect screen_after_minute(true) == screen_after_minute(false)
}
