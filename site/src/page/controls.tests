import test_tabs { BrowserTab, css, wait }
import ./viewer { open_paused }

with test_tabs

fn is_on(tab: BrowserTab, button: Str) -> Bool { tab.attribute(button, "aria-pressed") == "true" }

test "F and P each take the place of the other, and a second P goes back to the normal pace" {
  set_time_limit(480s)
  tab = open_paused()
  tab.press("f")
  expect is_on(tab, "Fast forward") and not is_on(tab, "Pause")
  tab.press("p")
  expect is_on(tab, "Pause") and not is_on(tab, "Fast forward")
  tab.press("p")
  expect not is_on(tab, "Pause") and not is_on(tab, "Fast forward")
}

test "? opens the help, and Escape closes it" {
  set_time_limit(480s)
  tab = open_paused()
  tab.press("?")
  expect tab.texts(css("dialog > h2")) == ["How it works"]
  tab.press("escape")
  expect tab.count(css("dialog")) == 0
}

test "New lagoon keeps the tool, the story panel and the pause" {
  set_time_limit(480s)
  tab = open_paused()
  for button in ["Grow reef", "Story", "New lagoon"] { tab.click(button) }
  expect is_on(tab, "Grow reef") and is_on(tab, "Pause") and tab.count(css(".story")) == 1

  // A new lagoon's one change would be over by now, if it were running.
  wait(20s)
  expect tab.is_visible("1 changing")
}
