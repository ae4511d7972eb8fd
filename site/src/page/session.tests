import test_tabs { wait }
import ./viewer { lift_at_brain_rock, open_window, press_juno, standing_on_card }

with test_tabs

test "a move that's made during a pause still stands afterward" {
  set_time_limit(480s)
  tab = open_window()
  tab.click("Pause")
  press_juno(tab)
  lift_at_brain_rock(tab)
  tab.click("Pause")
  wait(400ms)
  expect standing_on_card(tab) == ["Head of Brain Rock"]
}
