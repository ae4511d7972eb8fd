// Presses on a fish's card, and on the lagoon where a card comes or goes.
import test_tabs { BrowserTab, css, wait }
import ./viewer {
  drag_juno_to, has_card, journal_of, move_to, open_paused, open_paused_phone, run_for, slide_to,
  swipe, tap_at, touch_at,
}

with test_tabs

fn shows_card(tab: BrowserTab) -> Bool { tab.count(css(".profile")) == 1 }

test "a tap on the card puts it away, and only the next tap there plants a reef" {
  set_time_limit(480s)
  tab = open_paused_phone(390, 800)
  tap_at(tab, 152, 354)
  tab.tap("Grow reef")
  expect has_card(tab, "Juno")
  tap_at(tab, 350, 30)
  expect journal_of(tab) == [] and tab.count(css(".tag")) == 7 and not shows_card(tab)
  expect tab.texts(css(".tally")) == ["Drag a blue-headed male to another reef."]

  tap_at(tab, 350, 30)
  expect journal_of(tab) == ["You planted Ember Fans."]
}

test "a swipe across the card doesn't net the fish that it hides" {
  set_time_limit(480s)
  tab = open_paused_phone(390, 664)
  tap_at(tab, 228, 423)
  swipe(tab, (130, 95), (380, 60))
  expect journal_of(tab) == [] and has_card(tab, "Saffron")
}

test "a card that appears under a tap stays" {
  set_time_limit(480s)
  tab = open_paused_phone(390, 664)
  tap_at(tab, 130, 95)
  wait(1s)
  expect has_card(tab, "Nova")
}

test "a fish can be dragged under her own card, and let go there" {
  set_time_limit(480s)
  tab = open_paused_phone(390, 664)
  swipe(tab, (228, 423), (170, 100))
  expect journal_of(tab) == ["You let Saffron go at Brain Rock."] and has_card(tab, "Saffron")
}

test "a card that only shows because the mouse is over a fish doesn't keep it from her" {
  set_time_limit(480s)
  tab = open_paused_phone(390, 664)
  move_to(tab, 130, 95)
  wait(400ms)
  expect has_card(tab, "Nova")
  tab.pointer_down()
  move_to(tab, 195, 310)
  tab.pointer_up()
  expect journal_of(tab) == ["You let Nova go at Fan Garden."]
}

test "a click on a chosen step's card puts it away, and leaves the step chosen" {
  set_time_limit(480s)
  tab = open_paused()
  drag_juno_to(tab, 180, 335)
  run_for(tab, 4s)
  for key in ["s", each("n", "g")] { tab.press(key) }
  tab.click(css(".step"))
  expect has_card(tab, "Kai")
  tab.point_at(css("body"), 1150.0, 50.0)
  tab.pointer_down()
  tab.pointer_up()
  wait(400ms)
  expect not shows_card(tab) and tab.attribute(css(".step"), "aria-pressed") == "true"
  expect tab.count(css(".story [role=tab]")) == 1
}
