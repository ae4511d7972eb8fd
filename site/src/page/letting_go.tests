// Where a fish is once she has been let go.
import test_tabs { BrowserTab, css, wait }
import ./viewer {
  click_at, drag_juno_to, has_card, lift_at_brain_rock, move_to, open_paused, press_at, press_juno,
  titles,
}

with test_tabs

test "a fish who is let go over the sand can be netted there, however quick the drag was" {
  set_time_limit(480s)
  tab = open_paused()
  tab.set_frame_rate(60)
  frames = each(1, 18, 60)
  press_juno(tab)
  for frame in 1..=frames {
    wait(1s / 60)
    move_to(tab, 528 + (640 - 528) * frame / frames, 424 + (667 - 424) * frame / frames)
  }

  tab.pointer_up()
  press_at(tab, 640, 667)
  lift_at_brain_rock(tab)
  tab.press("s")
  expect titles(tab) == ["Juno to Brain Rock", "Juno to the sand"]
}

test "a fish who is flicked across the lagoon is drawn where he was let go" {
  set_time_limit(480s)
  tab = open_paused()
  drag_juno_to(tab, 1220, 520)
  wait(1s)
  expect has_card(tab, "Juno") and tab.is_visible("Trying his luck at Anemone Bank.")

  // This is his green flank.
  tab.set_gpu_drawing(true)
  wait(200ms)
  color = tab.color_at(css("canvas"), 1215.0, 520.0)
  expect color.g > 180 and color.g > color.r + 60 and color.g > color.b + 40
}
