// What the gold lines and the tally say after a move, in the lagoon that the page opens with.
import test_tabs { BrowserTab, css, wait }
import ./sights { gold_lines }
import ./viewer {
  drag_juno_to, grow_at, lift_at_brain_rock, move_to, open_page, open_paused, press_at, press_juno,
}

with test_tabs

// The page's words are up to 0.2 seconds behind the lagoon.
fn wait_and_read(time: Duration) { wait(time + 200ms) }

fn color_of(tab: BrowserTab, line: Str) -> Str {
  if gold_lines(tab).has(line) { return "gold" }
  if tab.texts(css(".journal li")).has(line) { "white" } else { "not shown" }
}

fn has_gold_line(tab: BrowserTab, start: Str) -> Bool {
  gold_lines(tab).any(line => line.starts_with(start))
}

fn tally_of(tab: BrowserTab) -> Text {
  tab.texts(css(".tally")).join("").replace("In the wake of your move: ", "")
}

test "a change on a reef that the viewer planted is theirs" {
  set_time_limit(480s)
  tab = open_page()
  tab.click("Pause")
  grow_at(tab, 640, 667)
  tab.click("Pause")
  wait_and_read(17s)
  expect color_of(tab, "Billie began to change at Ember Fans.") == "gold"
  expect tally_of(tab) == "2 transfers, 1 change"
}

test "a change on a reef that a long press grew is the viewer's" {
  set_time_limit(480s)
  tab = open_page()
  tab.click("Pause")
  grow_at(tab, 640, 667, held_for: 2.2s)
  tab.click("Pause")
  wait_and_read(20s)
  expect tab.is_visible("Ember Fans coral 5")
  expect color_of(tab, "Dory began to change at Ember Fans.") == "gold"
  expect tally_of(tab) == "7 transfers, 1 change"
}

test "a change that old age caused isn't the viewer's, even on a reef that they've just enriched" {
  set_time_limit(480s)
  tab = open_page()
  wait(97s)
  tab.click("Pause")
  grow_at(tab, 640, 448)
  tab.click("Pause")
  wait_and_read(7s)
  expect color_of(tab, "Wren began to change at Fan Garden.") == "white"
  expect tally_of(tab) == "0 transfers, 0 changes"
}

test "the tally leaves out what comes of an earlier move, though its lines are still gold" {
  set_time_limit(480s)
  tab = open_page()
  tab.click("Pause")
  drag_juno_to(tab, 180, 335)
  grow_at(tab, 819, 176)
  tab.click("Pause")
  wait_and_read(10s)
  expect tally_of(tab) == "1 transfer, 0 changes" and has_gold_line(tab, "Dune moved")
  expect color_of(tab, "Wren began to change at Fan Garden.") == "gold"

  wait(7s)
  expect tally_of(tab) == "2 transfers, 0 changes"
  expect has_gold_line(tab, "Tam moved") and has_gold_line(tab, "Bo moved")
}

test "a long press keeps its tally as it goes on growing, and the next press starts over" {
  set_time_limit(480s)
  tab = open_page()
  for key in ["g", "f"] { tab.press(key) }
  press_at(tab, 640, 667)
  var arrivals = Set<Text>()
  while not tab.is_visible("Ember Fans coral 10") {
    wait(200ms)
    for line in gold_lines(tab) {
      if line.contains(" moved to ") { arrivals.add(line) }
    }
  }

  expect arrivals.size >= 2 and tally_of(tab).starts_with("{arrivals.size} transfers")
  tab.press("p")
  tab.pointer_up()

  // A press that grows nothing isn't a move.
  wait(200ms)
  before = tally_of(tab)
  grow_at(tab, 640, 667)
  wait(200ms)
  expect tally_of(tab) == before
  grow_at(tab, 819, 176, held_for: 1s)
  wait(200ms)
  expect tally_of(tab) == "0 transfers, 0 changes"
}

test "a press that's held while a new lagoon opens is the first move there" {
  set_time_limit(480s)
  tab = open_paused()
  tab.press("g")
  press_at(tab, 640, 667)
  wait(1s)
  tab.focus("New lagoon")
  tab.press("enter")
  expect tab.count(css(".tag")) == 7
  wait(1s)
  expect color_of(tab, "You planted Ember Fans.") == "gold"
  expect tally_of(tab) == "0 transfers, 0 changes"
}

test "an eviction goes back to the move that brought the second male, however long it takes" {
  set_time_limit(480s)
  tab = open_page()
  tab.click("Pause")
  drag_juno_to(tab, 960, 600)
  tab.click("Pause")
  wait_and_read(20s)
  expect color_of(tab, "Juno drove Saffron from Staghorn Rise.") == "gold"
  expect color_of(tab, "Saffron is now a male.") == "white"
  expect tally_of(tab) == "1 transfer, 1 change"
}

test "a male who is kept in the net is why his heir changes, and letting him go is the same move" {
  set_time_limit(480s)
  tab = open_page()
  press_juno(tab)
  move_to(tab, 640, 667)
  wait_and_read(10s)
  expect color_of(tab, "Wren began to change at Fan Garden.") == "gold"
  expect tally_of(tab) == "0 transfers, 1 change"

  lift_at_brain_rock(tab)
  wait_and_read(1s)
  expect color_of(tab, "You let Juno go at Brain Rock.") == "gold"
  expect tally_of(tab) == "0 transfers, 1 change"
}

test "a lagoon that's left alone has no gold and no tally" {
  set_time_limit(480s)
  tab = open_page()
  wait_and_read(60s)
  expect tab.texts(css(".journal li"))
    == ["Zest hatched.", "Saffron is now a male.", "Zest settled at Organ Pipes."]
  expect gold_lines(tab) == []
  expect tally_of(tab) == "Drag a blue-headed male to another reef."
}
