// Which fish a tap, a drag or a hovering mouse takes.
import test_tabs { css, wait }
import ./sights { has_card, journal_of }
import ./viewer { click_at, lift_at_brain_rock, move_to, open_paused, press_at, run_for }

with test_tabs

test "a drag from a male's head nets him, and not the female behind him" {
  set_time_limit(480s)
  tab = open_paused()
  run_for(tab, 5s)
  click_at(tab, 653, 388)
  expect has_card(tab, "Nori")

  press_at(tab, 683, 405)
  lift_at_brain_rock(tab)
  expect journal_of(tab) == ["You netted Juno at Fan Garden.", "You let Juno go at Brain Rock."]
}

test "a hover, a tap and a drag all take the fish in front, and not the little one behind her" {
  set_time_limit(480s)
  tab = open_paused()
  move_to(tab, 840, 553)
  wait(200ms)
  expect has_card(tab, "Saffron")

  click_at(tab, 840, 553)
  move_to(tab, 640, 2)
  wait(200ms)
  expect has_card(tab, "Saffron")

  press_at(tab, 840, 553)
  lift_at_brain_rock(tab)
  expect journal_of(tab)[0] == "You netted Saffron at Staghorn Rise."
}

test "a tap in the water beside a fish still shows his card" {
  set_time_limit(480s)
  tab = open_paused()
  click_at(tab, 528, 402)
  expect has_card(tab, "Juno")
}

test "a mouse that's held still shows the fish that a press would take, as they swim by" {
  set_time_limit(480s)
  tab = open_paused()
  move_to(tab, 683, 405)
  run_for(tab, 5s)
  expect has_card(tab, "Juno")

  move_to(tab, 683, 406)
  run_for(tab, 3s)
  hovered = tab.texts(css(".profile h2"))
  tab.pointer_down()
  tab.pointer_up()
  expect not has_card(tab, "Juno") and tab.texts(css(".profile h2")) == hovered
}
