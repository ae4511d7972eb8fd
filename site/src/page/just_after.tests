// The panel goes on showing the old story for up to a fifth of a second after a move.
import test_tabs { css }
import ./viewer { has_card, open_paused_phone, run_for, shown, swipe, tap_at }

with test_tabs

test "a tap on a step of the old story, just after a move, shows the new story with none chosen" {
  set_time_limit(480s)
  tab = open_paused_phone(390, 800)
  swipe(tab, (152, 354), (165, 125))
  tab.tap("Story")
  run_for(tab, 12s)
  tab.tap("Grow reef")
  tab.tap(css(".step", showing: "Juno drove Kai from Brain Rock."))
  tap_at(tab, 85, 260)
  tab.tap(css(".step", showing: "Wren began to change at Fan Garden."))
  expect shown(tab) == "Enriched Bare Knuckle" and not has_card(tab, "Wren")
  expect tab.count(css(".step[aria-pressed=true]")) == 0

  run_for(tab, 10s)
  tab.tap(css(".steps li:first-child .step"))
  expect shown(tab) == "Enriched Bare Knuckle" and tab.count(css(".step[aria-pressed=true]")) == 1
}
