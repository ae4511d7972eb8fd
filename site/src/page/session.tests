import test_tabs { BrowserTab, css, wait }
import ./viewer { lift_at_brain_rock, move_to, open_window, press_at, press_juno, standing_on_card }

with test_tabs

test "a move that's made during a pause still stands afterward" {
  set_time_limit(480s)
  tab = open_window()
  tab.click("Pause")
  press_juno(tab)
  lift_at_brain_rock(tab)
  tab.click("Pause")
  wait(400ms)
  expect standing_on_card(tab) == ["Head of Brain Rock"]
}

// This takes 4 seconds, and leaves the view as it was. No fish swims at the top of the window.
fn look_about(tab: BrowserTab, x: Int, y: Int) {
  canvas = css("canvas")
  press_at(tab, x, y)
  wait(1s)
  tab.scroll_by(canvas, 0.0, -300.0)
  wait(1s)
  tab.pointer_up()

  for tool in ["g", "n"] {
    for key in [tool, "left", "0"] { tab.press(key) }
    press_at(tab, 640, 2)
    move_to(tab, x, y)
    tab.pointer_up()

    tab.finger_down(canvas, F64(x), F64(y))
    tab.finger_down(canvas, 640.0, 600.0, finger: 2)
    tab.finger_move(canvas, F64(x), 20.0)
    wait(1s)
    tab.finger_up(finger: 2)
    tab.finger_move(canvas, 180.0, 335.0)
    tab.finger_up()
  }

  tab.press("0")
}

fn screen_after_minute(is_looking: Bool) -> Text {
  tab = open_window()
  for round in 0..15 {
    if is_looking { look_about(tab, 528 + round * 15, 424 - round * 3) } else { wait(4s) }
  }

  // A tap on sand puts the card away.
  press_at(tab, 640, 2)
  tab.pointer_up()
  wait(200ms)
  shown = tab.screen()
  tab.close()
  shown
}

test "a minute of reading cards and moving the view leaves the lagoon as if it were left alone" {
  set_time_limit(480s)
  expect screen_after_minute(true) == screen_after_minute(false)
}
