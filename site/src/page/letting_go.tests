// Where a fish is once she has been let go.
import test_tabs { css, wait }
import ./sights { has_card, is_male_green, journal_of, titles }
import ./viewer {
  drag_juno_to, draw_a_frame, lift_at_brain_rock, move_to, open_paused, phone, press_at, press_juno,
  slide_to, tap_at, touch_at,
}

with test_tabs

test "a fish who is let go over the sand can be netted there, however quick the drag was" {
  set_time_limit(480s)
  tab = open_paused()
  tab.set_frame_rate(60)
  frames = each(1, 18, 60)
  press_juno(tab)
  for frame in 1..=frames {
    wait(1s / 60)
    move_to(tab, 528 + (640 - 528) * frame / frames, 424 + (667 - 424) * frame / frames)
  }

  tab.pointer_up()
  press_at(tab, 640, 667)
  lift_at_brain_rock(tab)
  tab.press("s")
  expect titles(tab) == ["Juno to Brain Rock", "Juno to the sand"]
}

test "a fish who is flicked across the lagoon is drawn where he was let go" {
  set_time_limit(480s)
  tab = open_paused()
  drag_juno_to(tab, 1220, 520)
  wait(1s)
  expect has_card(tab, "Juno") and tab.is_visible("Trying his luck at Anemone Bank.")

  // This is his green flank.
  draw_a_frame(tab)
  expect is_male_green(tab.color_at(css("canvas"), 1215.0, 520.0))
}

test "a fish is under the finger that let him go, on sand or coral, however the touch ended" {
  set_time_limit(480s)
  tab = open_paused(on: phone(390, 800))
  var at = (152, 354)
  for way in ["lift", "cancel", "pinch"] {
    // These are on the sand, and then at one side of Fan Garden and the other.
    for to in [(60, 560), (290, 400), (150, 400)] {
      touch_at(tab, at.0, at.1)
      slide_to(tab, to.0, to.1)
      if way == "pinch" {
        touch_at(tab, 20, 200, finger: 2)
        tab.finger_up(finger: 2)
      }

      if way == "cancel" { tab.cancel_touch() } else { tab.finger_up() }
      tab.tap(css(".profile"))
      tap_at(tab, to.0, to.1)
      expect has_card(tab, "Juno")
      at = to
    }
  }
}

test "a fish is let go where the pointer is lifted, even if no move was heard there" {
  set_time_limit(480s)
  tab = open_paused()
  press_at(tab, 840, 553)
  if each(false, true) { move_to(tab, 800, 620) }

  // This comes from the middle of the canvas.
  tab.fire_event(css("canvas"), "pointerup")
  expect journal_of(tab)
    == ["You netted Saffron at Staghorn Rise.", "You let Saffron go at Fan Garden."]
}
