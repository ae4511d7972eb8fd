// The button that puts a fish back, in the lagoon that the page opens with.
import test_tabs { BrowserTab, css, wait }
import ./sights {
  cause_of, counts, ending, gold_lines, is_inside, journal_of, sentences, shown, standing_on_card,
  titles,
}
import ./viewer {
  drag_juno_to, grow_at, lift_at_brain_rock, move_to, open_paused, phone, press_at, press_juno,
  run_for, swipe,
}

with test_tabs

const button = "Put Juno back"
const homecoming = "You put Juno back at Fan Garden."

// The line beside a disabled button.
fn refusal(tab: BrowserTab) -> Text {
  expect tab.is_disabled(css(".put-back button"))
  tab.texts(css(".put-back small")).join("")
}

fn has_button(tab: BrowserTab) -> Bool { tab.count(css(".put-back button")) == 1 }

// Juno is let go at this point, and the lagoon runs for a while with the panel open.
fn open_after_drag(x: Int, y: Int, time: Duration) -> BrowserTab {
  tab = open_paused()
  drag_juno_to(tab, x, y)
  tab.press("s")
  run_for(tab, time)
  tab
}

test "putting a male back is the next step of his story, and what comes of it follows that step" {
  set_time_limit(480s)
  tab = open_after_drag(180, 335, 4s)
  expect tab.count(css(".put-back small")) == 0
  tab.click(button)
  expect titles(tab) == ["Juno to Brain Rock and back"]
  expect sentences(tab) == ["Juno drove Kai from Brain Rock.", homecoming]
  expect tab.texts(css(".step .when"))[1] == "4 s, after your move"
  expect counts(tab).starts_with("0 transfers")
  expect refusal(tab) == "This story has put Juno back once."

  tab.click(css(".step", showing: "drove Kai"))
  tab.click(css(".step", showing: homecoming))
  expect tab.has_text(css(".profile h2"), "Juno")
    and standing_on_card(tab) == ["Head of Fan Garden"]
  expect tab.texts(css(".marked .step-number")) == ["2"] and tab.count(css(".signpost")) == 0

  run_for(tab, 14s)
  expect cause_of(tab, "Lark moved to Brain Rock") == "after step 2"
  expect cause_of(tab, "Cove moved to Staghorn Rise") == "after step 2"
  expect cause_of(tab, "Bo moved to Fan Garden") == "after your move"
  expect cause_of(tab, "Wren") is none
}

test "an heir who has begun to change goes on, and is driven off after the step that put him back" {
  set_time_limit(480s)
  tab = open_after_drag(180, 335, 12s)
  tab.click(button)
  change = sentences(tab).find("Wren began to change at Fan Garden.") else panic("she didn't")
  expect tab.texts(css(".step .when"))[change] == "8 s, after your move"
  expect ending(tab).has("Juno (shares a reef with a changing fish)")

  number = sentences(tab).size
  expect sentences(tab).last() == homecoming
  run_for(tab, 33s)
  expect cause_of(tab, "Juno drove Wren from Fan Garden.") == "after step {number}"
}

test "the keyboard puts a fish back from the sand, and the journal has one gold line for it" {
  set_time_limit(480s)
  tab = open_after_drag(640, 667, 3s)
  for _ in 0..3 { tab.press("tab") }
  expect tab.is_focused(button)
  tab.press(each("enter", "space"))
  expect shown(tab) == "Juno to the sand and back" and sentences(tab) == [homecoming]
  expect ending(tab) == ["Waiting for", "Cove (sent to look)", "Bo (sent to look)"]
  expect tab.is_focused(css(".story [role=tabpanel]"))

  tab.press("escape")
  lines: List<Text> = [
    "You netted Juno at Fan Garden.",
    "You let Juno go over the sand.",
    homecoming,
  ]
  expect journal_of(tab) == lines and gold_lines(tab) == lines
}

test "the button is disabled once he has gone home by himself, and the panel keeps the focus" {
  set_time_limit(480s)
  tab = open_after_drag(640, 667, 3s)
  tab.focus(button)
  run_for(tab, 7s)
  expect refusal(tab) == "Juno is already in the group at Fan Garden."
  expect tab.is_focused(css(".story [role=tabpanel]"))
}

test "an earlier move's fish can be put back, and its story stays where it is, out of the tally" {
  set_time_limit(480s)
  tab = open_paused()
  drag_juno_to(tab, 180, 335)
  grow_at(tab, 819, 176)
  tab.press("s")
  run_for(tab, 4s)
  expect shown(tab) == "Enriched Bare Knuckle" and not has_button(tab)

  tab.click("Juno to Brain Rock")
  tab.click(button)
  expect titles(tab) == ["Enriched Bare Knuckle", "Juno to Brain Rock and back"]
  run_for(tab, 10s)
  expect shown(tab) == "Juno to Brain Rock and back" and cause_of(tab, "Lark moved") is not none
  tab.press("s")
  expect tab.texts(css(".tally")) == ["In the wake of your move: 1 transfer, 0 changes"]
}

test "of two nettings of one fish, only the one that took him from a group puts him back" {
  set_time_limit(480s)
  tab = open_paused()
  drag_juno_to(tab, 640, 667)
  press_at(tab, 640, 667)
  lift_at_brain_rock(tab)
  tab.press("s")
  expect shown(tab) == "Juno to Brain Rock" and refusal(tab) == "Juno had no group when netted."

  tab.click("Juno to the sand")
  tab.click(button)
  expect standing_on_card(tab) == ["Head of Fan Garden"] and sentences(tab) == [homecoming]
  tab.click("Juno to Brain Rock")
  expect sentences(tab) == []
}

test "there's no button until the fish has been let go" {
  set_time_limit(480s)
  tab = open_paused()
  press_juno(tab)
  move_to(tab, 640, 667)
  tab.press("s")
  expect shown(tab) == "Juno in the net" and not has_button(tab)
  tab.pointer_up()
  wait(200ms)
  expect tab.is_enabled(button)
}

fn open_phone_after_drag() -> BrowserTab {
  tab = open_paused(on: phone(390, 800))
  swipe(tab, (152, 354), (165, 125))
  tab
}

test "on a phone the button is in sight, and the panel still leaves over half the window" {
  set_time_limit(480s)
  tab = open_phone_after_drag()
  tab.tap("Story")
  expect is_inside(tab, button, ".story") and tab.bounding_box(css(".story")).y > 400.0
  tab.tap(button)
  expect shown(tab) == "Juno to Brain Rock and back" and sentences(tab) == [homecoming]
}

test "the button, its line and the longer title stay in sight with eight moves and many steps" {
  set_time_limit(480s)
  tab = open_phone_after_drag()
  for _ in 0..7 { grow_at(tab, 85, 260) }
  for key in ["s", "tab", "end"] { tab.press(key) }
  run_for(tab, 30s)
  tab.tap(button)
  expect is_inside(tab, css(".story [aria-selected=true] span"), ".story")

  for (width, height) in [(390, 800), (320, 568), (800, 390), (1280, 800)] {
    tab.resize(width, height)
    wait(200ms)
    expect is_inside(tab, button, ".story") and is_inside(tab, css(".put-back small"), ".story")
  }
}
