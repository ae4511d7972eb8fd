// The panel goes on showing the old story for up to a fifth of a second after a move.
import test_tabs { css }
import ./sights { has_card, shown, titles }
import ./viewer { drag_juno_to, grow_at, open_paused, phone, run_for, swipe, tap_at }

with test_tabs

test "a tap on a step of the old story, just after a move, shows the new story with none chosen" {
  set_time_limit(480s)
  tab = open_paused(on: phone(390, 800))
  swipe(tab, (152, 354), (165, 125))
  tab.tap("Story")
  run_for(tab, 12s)
  tab.tap("Grow reef")
  tab.tap(css(".step", showing: "Juno drove Kai from Brain Rock."))
  tap_at(tab, 85, 260)
  tab.tap(css(".step", showing: "Wren began to change at Fan Garden."))
  expect shown(tab) == "Enriched Bare Knuckle" and not has_card(tab, "Wren")
  expect tab.count(css(".step[aria-pressed=true]")) == 0

  tab.tap("Juno to Brain Rock")
  tab.tap(css(".step", showing: "Wren began to change at Fan Garden."))
  expect has_card(tab, "Wren") and tab.count(css(".step[aria-pressed=true]")) == 1
}

// The ninth move also pushes out the story of the first.
test "whatever is pressed in the old panel, a listed story shows, with no step chosen" {
  set_time_limit(480s)
  tab = open_paused()
  grow_at(tab, 180, 335)
  tab.press("n")
  drag_juno_to(tab, 180, 335)
  grow_at(tab, 1075, 336)
  for _ in 0..5 { grow_at(tab, 819, 176) }
  run_for(tab, 10s)
  tab.press("s")
  tab.click("Juno to Brain Rock")
  if each(true, false) { tab.click(css(".step", showing: "drove Kai")) }

  newest = "Enriched The Terraces"
  (target, story) = each<(Text, Text)>(
    ("Enriched Brain Rock", newest),
    ("Enriched Anemone Bank", "Enriched Anemone Bank"),
    (css(".step", showing: "drove Kai"), newest),
    (css(".step", showing: "Wren began"), newest),
    ("Put Juno back", newest),
  )
  grow_at(tab, 630, 535)
  tab.click(target)
  expect shown(tab) == story and tab.count(css(".step[aria-pressed=true]")) == 0
  expect titles(tab)[0] == newest and not titles(tab).has("Enriched Brain Rock")
}
