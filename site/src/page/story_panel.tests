// The stories that the panel tells, in the lagoon that the page opens with.
import test_tabs { BrowserTab, css, wait }
import ./sights {
  cause_of, causes, counts, ending, is_inside, journal_of, sentences, shown, titles,
}
import ./viewer {
  drag_juno_to, grow_at, lift_at, lift_at_brain_rock, move_to, open_page, open_paused, press_at,
  press_juno, run_for,
}

with test_tabs

fn places(tab: BrowserTab) -> List<Text> { tab.texts(css(".step .places")) }

fn is_open(tab: BrowserTab) -> Bool { tab.count(css(".story")) == 1 }

test "README's example reads as it's shown" {
  set_time_limit(480s)
  tab = open_paused()
  drag_juno_to(tab, 180, 335)
  tab.press("s")
  run_for(tab, 15s)
  expect tab.texts(css(".step .when"))
    == ["0 s, after your move", "8 s, after your move", "13 s, after your move"]
  expect sentences(tab) == [
    "Juno drove Kai from Brain Rock.",
    "Wren began to change at Fan Garden.",
    "Bo moved to Fan Garden, for richer coral.",
  ]
}

test "the button, S and the tally open the panel, and the button, S and Escape close it" {
  set_time_limit(480s)
  tab = open_paused()
  grow_at(tab, 180, 335)
  for opener in ["button", "s", "tally"] {
    for closer in ["button", "s", "escape"] {
      for (way, opens) in [(opener, true), (closer, false)] {
        match way {
          "button" => tab.click("Story")
          "tally" => tab.click(css(".tally"))
          key => tab.press(key)
        }

        expect is_open(tab) == opens and tab.attribute("Story", "aria-pressed") == "{opens}"
      }
    }
  }

  tab.press("escape")
  expect not is_open(tab) and tab.is_focused("Story")
}

test "enriching Brain Rock sets off three transfers, one after another, and is then over" {
  set_time_limit(480s)
  tab = open_paused()
  grow_at(tab, 180, 335)
  run_for(tab, 10s)
  tab.press("s")
  expect titles(tab) == ["Enriched Brain Rock"] and sentences(tab).size == 1
  expect ending(tab) == ["Waiting for", "Pax (sent to look)"]

  // It reads the same soon after its end and long after.
  for time in [20s, 90s] {
    run_for(tab, time)
    expect ending(tab) == ["Over after 23 s"]
    expect counts(tab) == "3 transfers, 0 changes, 0 scouts stayed put"
    expect tab.texts(css(".step-number")) == ["1", "2", "3"]
    expect tab.texts(css(".step .when"))
      == ["6 s, after your move", "13 s, after step 1", "23 s, after step 2"]
    expect sentences(tab).map(line => "{line.cut(',').0}")
      == ["Miso moved to Brain Rock", "Pax moved to Organ Pipes", "Teal moved to The Terraces"]
    expect places(tab) == [
      "6th at Organ Pipes to 4th at Brain Rock",
      "5th at The Terraces to 6th at Organ Pipes",
      "6th at Brain Rock to 5th at The Terraces",
    ]
  }
}

test "a transfer and a change can both come after one step" {
  set_time_limit(480s)
  tab = open_paused()
  grow_at(tab, 640, 667)
  run_for(tab, 17s)
  tab.click(css(".tally"))
  expect shown(tab) == "Planted Ember Fans"
  expect sentences(tab) == [
    "Billie moved to Ember Fans, for a shorter wait.",
    "Gale moved to The Terraces, for richer coral.",
    "Billie began to change at Ember Fans.",
  ]
  expect causes(tab) == ["after your move", "after step 1", "after step 1"]
  expect places(tab)
    == ["3rd at The Terraces to 1st at Ember Fans", "3rd at Brain Rock to 3rd at The Terraces"]
}

fn begins_with_junos_steps(tab: BrowserTab) -> Bool {
  [eviction, change, transfer, ..] = sentences(tab) else return false
  eviction == "Juno drove Kai from Brain Rock."
    and change == "Wren began to change at Fan Garden."
    and transfer.starts_with("Bo moved")
    and causes(tab)[..3].all(cause => cause == "after your move")
}

test "a scout who stays put isn't a step, so the next one comes after whatever sent her" {
  set_time_limit(480s)
  tab = open_paused()
  drag_juno_to(tab, 180, 335)
  run_for(tab, 27s)
  tab.press("s")
  expect shown(tab) == "Juno to Brain Rock" and begins_with_junos_steps(tab)
  expect cause_of(tab, "Sage moved") == "after step 3"
  expect cause_of(tab, "Gale moved") == "after your move" and cause_of(tab, "Umi") is none
}

test "a story waits for a fish without a group, a head who has yet to change, and a scout" {
  set_time_limit(480s)
  tab = open_paused()
  drag_juno_to(tab, 640, 667)
  run_for(tab, 3s)
  tab.press("s")
  expect shown(tab) == "Juno to the sand" and sentences(tab) == []
  expect ending(tab) == [
    "Waiting for",
    "Juno (without a group)",
    "Wren (a head who has yet to change)",
    "Bo (sent to look)",
  ]

  run_for(tab, 7s)
  expect sentences(tab) == ["Juno settled at Fan Garden."] and causes(tab) == ["after your move"]
  expect ending(tab) == ["Waiting for", "Cove (sent to look)", "Bo (sent to look)"]
}

test "a story waits for a male who shares a reef with a changing fish, and then for the loser" {
  set_time_limit(480s)
  tab = open_paused()
  drag_juno_to(tab, 960, 600)
  tab.press("s")
  expect ending(tab).has("Juno (shares a reef with a changing fish)")

  run_for(tab, 25s)
  expect sentences(tab)[2..] == ["Juno drove Saffron from Staghorn Rise."]
  expect causes(tab)[2] == "after your move"
  expect counts(tab) == "1 transfer, 1 change, 1 scout stayed put"
  expect ending(tab) == ["Waiting for", "Saffron (without a group)"]
}

test "a story waits for a fish in the net, a male beside another, and its own press" {
  set_time_limit(480s)
  tab = open_paused()
  press_juno(tab)
  move_to(tab, 180, 335)
  tab.press("s")
  expect titles(tab) == ["Juno in the net"] and ending(tab).has("Juno (in the net)")

  tab.press("s")
  lift_at_brain_rock(tab)
  tab.press("s")
  expect titles(tab) == ["Juno to Brain Rock"]
  expect ending(tab).has("Juno (shares a reef with another male)")

  // Fan Garden is as rich as it can be after one step, but the press goes on.
  for key in ["s", "g"] { tab.press(key) }
  press_at(tab, 640, 448)
  tab.press("s")
  wait(2s)
  expect shown(tab) == "Enriched Fan Garden" and ending(tab).has("your press to be lifted")
  tab.pointer_up()
  wait(200ms)
  expect not ending(tab).has("your press to be lifted")
}

test "a story that has no steps yet says so, and names whom it waits for from the eldest down" {
  set_time_limit(480s)
  tab = open_paused()
  press_at(tab, 840, 553)
  lift_at_brain_rock(tab)
  tab.press("s")
  expect tab.texts(css(".steps p")) == ["No steps yet."]
  expect ending(tab) == [
    "Waiting for",
    "Nori (sent to look)",
    "Saffron (shares a reef with a male)",
    "Ziggy (a head who has yet to change)",
    "Umi (sent to look)",
  ]
}

test "a story that sets nothing off is over at once" {
  set_time_limit(480s)
  tab = open_paused()
  press_at(tab, 282, 553)
  lift_at(tab, 819, 176)
  tab.press("s")
  expect shown(tab) == "Wynn to Bare Knuckle" and ending(tab) == ["Over after 0 s"]
  expect tab.texts(css(".steps p")) == ["No steps came of it."]
}

test "two moves each have their own story, and one that's chosen shows until the next move" {
  set_time_limit(480s)
  tab = open_paused()
  drag_juno_to(tab, 180, 335)
  grow_at(tab, 819, 176)
  run_for(tab, 17s)
  tab.press("s")
  expect shown(tab) == "Enriched Bare Knuckle" and sentences(tab).size == 2
  expect cause_of(tab, "Dune moved") == "after your move"
  expect cause_of(tab, "Tam moved") == "after step 1"

  tab.click("Juno to Brain Rock")
  expect begins_with_junos_steps(tab)
  expect cause_of(tab, "Dune") is none and cause_of(tab, "Tam") is none
  tab.press("escape")
  expect tab.texts(css(".tally")) == ["In the wake of your move: 2 transfers, 0 changes"]

  tab.press("s")
  expect shown(tab) == "Juno to Brain Rock"
  grow_at(tab, 900, 740)
  wait(200ms)
  expect shown(tab) == titles(tab)[0] and titles(tab).size == 3
}

test "the panel lists the latest eight moves, newest first, and none after New lagoon" {
  set_time_limit(480s)
  tab = open_paused()
  for _ in 0..5 { grow_at(tab, 819, 176) }
  for _ in 0..4 { grow_at(tab, 180, 335) }
  tab.press("s")
  expect titles(tab) == List<Text>.filled_by(8, k => if k < 4 {
    "Enriched Brain Rock"
  } else {
    "Enriched Bare Knuckle"
  })

  tab.click("New lagoon")
  expect titles(tab) == [] and tab.has_text(css(".story"), "Make a move")
}

test "before any move the panel says how to make one, and the lagoon runs on behind it" {
  set_time_limit(480s)
  tab = open_page()
  tab.press("s")
  expect tab.has_text(css(".story"), "drag a fish to another reef")
  wait(60s)
  tab.press("s")
  expect journal_of(tab)
    == ["Zest hatched.", "Saffron is now a male.", "Zest settled at Organ Pipes."]
}

test "a long story follows its new steps, unless it has been scrolled back" {
  set_time_limit(480s)
  tab = open_paused()
  drag_juno_to(tab, 180, 335)
  for key in ["s", "f"] { tab.press(key) }
  wait(25s)
  (first, last) = (css(".steps li:first-child"), css(".steps li:last-child"))
  expect is_inside(tab, last, ".steps", slack: 1.0)
  expect not is_inside(tab, first, ".steps", slack: 1.0)

  tab.scroll_by(css(".steps"), 0.0, -5000.0)
  before = sentences(tab).size
  wait(10s)
  expect sentences(tab).size > before and is_inside(tab, first, ".steps", slack: 1.0)
}
