import test_tabs { BrowserTab, css, wait }
import ./sights { gold_lines, journal_of, label_of, middle_of_label, standing_on_card }
import ./viewer {
  click_at, draw_a_frame, lift_at, lift_at_brain_rock, move_to, open_page, open_paused, phone,
  press_at, press_juno, slide_to, small_computer, touch_at,
}

with test_tabs

// It has a mouse too. Juno starts at 396, 318, and Brain Rock is at 134, 250.
const tablet = phone(960, 600)

// What the journal says that the viewer has done, once it has had time to catch up.
fn doings(tab: BrowserTab) -> List<Text> {
  wait(400ms)
  gold_lines(tab)
}

const netted = "You netted Juno at Fan Garden."

test "a fish is let go where the net is when the touch ends, is canceled, or becomes a pinch" {
  set_time_limit(480s)
  tab = open_paused(on: tablet)
  touch_at(tab, 396, 318)
  slide_to(tab, 134, 250)
  expect doings(tab) == [netted] and tab.count(css(".tag .bead")) == 44

  match each("lift", "cancel", "pinch") {
    "lift" => tab.finger_up()
    "cancel" => tab.cancel_touch()
    else => touch_at(tab, 480, 520, finger: 2)
  }

  expect doings(tab) == [netted, "You let Juno go at Brain Rock."]
  expect tab.count(css(".tag .bead")) == 45
}

fn press_often(tab: BrowserTab, key: Str) {
  for _ in 0..25 { tab.press(key) }
}

test "a fish can be carried to another reef by panning with the arrow keys" {
  set_time_limit(480s)
  tab = open_paused(on: tablet)
  press_at(tab, 396, 318)
  move_to(tab, 600, 100)
  press_often(tab, "+")
  press_often(tab, "left")
  tab.pointer_up()
  expect doings(tab) == [netted, "You let Juno go at Brain Rock."]
}

test "a fish is let go under the pointer, however the view has changed since it last moved" {
  set_time_limit(480s)
  tab = open_paused(on: tablet)
  press_at(tab, 396, 318)
  move_to(tab, 600, 100)
  for key in ["+", "right", "down"] { press_often(tab, key) }

  // Brain Rock is here once the whole lagoon shows again.
  move_to(tab, 134, 250)
  match each("0", "-", "wheel") {
    "wheel" => for _ in 0..10 { tab.scroll_by(css("canvas"), 0.0, 400.0) }
    key => press_often(tab, key)
  }

  tab.pointer_up()
  expect doings(tab) == [netted, "You let Juno go at Brain Rock."]
}

test "Grow reef's ring stays round the pointer as the view moves" {
  set_time_limit(480s)
  tab = open_paused(on: small_computer)
  tab.press("g")
  for key in ["+", "left", "down"] { press_often(tab, key) }
  is_dragged = each(false, true)
  if is_dragged { press_at(tab, 300, 300) }
  move_to(tab, 480, 495)
  if is_dragged { tab.pointer_up() }
  tab.press("0")
  draw_a_frame(tab)

  // It's white, and 50 pixels to either side. Sand has far less red.
  for x in [430.0, 530.0] {
    row = List.filled_by(7, k => tab.color_at(css("canvas"), x + F64(k - 3), 495.0))
    expect row.any(color => color.r > 150)
  }
}

test "a touch that's canceled at once nets nobody, and the next one still can" {
  set_time_limit(480s)
  tab = open_paused(on: tablet)
  touch_at(tab, 396, 318)
  tab.cancel_touch()
  expect doings(tab) == []

  touch_at(tab, 396, 318)
  slide_to(tab, 134, 250)
  expect doings(tab) == [netted]
}

test "a canceled touch plants nothing, or stops the reef growing if it had begun" {
  set_time_limit(480s)
  tab = open_paused(on: tablet)
  tab.tap("Grow reef")
  touch_at(tab, 100, 490)
  tab.cancel_touch()
  expect doings(tab) == []

  touch_at(tab, 100, 490)
  wait(300ms)
  tab.cancel_touch()
  wait(2s)
  expect tab.texts(css(".tag .name"))[7..] == ["Ember Fans coral 2"]
}

test "the keys move the view, whichever button has the focus" {
  set_time_limit(480s)
  tab = open_paused(on: tablet)
  for button in ["Net", "Grow reef", "Pause", "Fast forward", "New lagoon", "How it works"] {
    tab.focus(button)
    whole = label_of(tab, "Brain Rock").x
    tab.press("+")
    zoomed = label_of(tab, "Brain Rock").x
    tab.press("left")
    expect zoomed < whole and zoomed < label_of(tab, "Brain Rock").x
    tab.press("0")
    expect label_of(tab, "Brain Rock").x == whole
  }
}

test "the view zooms in five times, and no farther" {
  set_time_limit(480s)
  tab = open_paused()
  expect middle_of_label(tab, "Staghorn Rise").round() == 960.0
  for presses in [25, 5] {
    for _ in 0..presses { tab.press("+") }
    expect middle_of_label(tab, "Staghorn Rise").round() == 2240.0
  }
}

fn beads_at(tab: BrowserTab, reef: Int) -> Int {
  tab.count(css(".tag:nth-of-type({reef + 1}) .bead"))
}

test "a long press on a scout shows her card, and leaves her in her group" {
  set_time_limit(480s)
  tab = open_page()
  wait(15s)
  tab.click("Pause")
  click_at(tab, 887, 133, held_for: 2s)
  expect not journal_of(tab).any(line => line.contains("River"))
  expect tab.has_text(css(".profile h2"), "River")
  expect standing_on_card(tab) == ["Behind 8 others at Fan Garden"]
  expect (beads_at(tab, 0), beads_at(tab, 6)) == (10, 4)
}

test "after a long press on a male, the lagoon goes on as if it had been left alone" {
  set_time_limit(480s)
  tab = open_page()
  press_juno(tab)
  wait(3s)
  tab.pointer_up()
  wait(57s)
  expect journal_of(tab)
    == ["Zest hatched.", "Saffron is now a male.", "Zest settled at Organ Pipes."]
  expect tab.texts(css(".tally")) == ["Drag a blue-headed male to another reef."]
}

test "a drag nets the fish that was pressed, even if he has swum on" {
  set_time_limit(480s)
  tab = open_page()
  press_juno(tab)
  wait(2s)
  lift_at_brain_rock(tab)
  expect doings(tab)[..2] == [netted, "You let Juno go at Brain Rock."]
}

test "a long press that wanders by a few pixels only shows the card" {
  set_time_limit(480s)
  tab = open_paused(on: tablet)
  touch_at(tab, 396, 318)
  wait(1s)
  slide_to(tab, 398, 316)
  tab.finger_up()
  expect doings(tab) == [] and standing_on_card(tab) == ["Head of Fan Garden"]
}

test "a drag from a fish who is slipping away nets nobody, and he leaves once" {
  set_time_limit(480s)
  tab = open_page()
  wait(97s)
  tab.click("Pause")
  press_at(tab, 699, 399)
  lift_at_brain_rock(tab)
  expect doings(tab) == [] and tab.is_visible("Slipping away to the open sea.")

  tab.click("Pause")
  var told = Set<Text>()
  for _ in 0..50 {
    for line in journal_of(tab) {
      if line.contains("Juno") or line.contains("Kai") { told.add(line) }
    }
  }

  expect told == Set.of(["Old Juno slipped away from Fan Garden."])
  expect tab.count(css(".profile")) == 0
  expect tab.count(css(".tag:nth-of-type(6) .bead.male:first-child")) == 1
}

test "a drag moves the view if the fish that was pressed has since begun to slip away, or gone" {
  set_time_limit(480s)
  tab = open_page()
  press_juno(tab)
  for key in ["+", "f"] { tab.press(key) }
  wait(each(97s, 107s) / 4)
  before = label_of(tab, "Brain Rock").x
  lift_at(tab, 578, 424)
  expect doings(tab) == [] and label_of(tab, "Brain Rock").x == before + 50.0
}

fn open_to_grow() -> BrowserTab {
  tab = open_paused()
  tab.press("g")
  tab
}

// Each reef's name and coral, once the labels have had time to catch up.
fn corals(tab: BrowserTab) -> List<Text> {
  wait(200ms)
  tab.texts(css(".tag .name"))
}

test "with Grow reef on, a drag moves the view and grows nothing" {
  set_time_limit(480s)
  tab = open_to_grow()
  tab.press("+")
  before = label_of(tab, "Brain Rock").x
  press_at(tab, 640, 700)
  move_to(tab, 840, 600)
  wait(1.5s)
  tab.pointer_up()
  expect journal_of(tab) == [] and label_of(tab, "Brain Rock").x > before
  expect corals(tab).size == 7 and corals(tab)[0] == "Fan Garden coral 9"
}

test "with Grow reef on, a tap grows one step as it's lifted" {
  set_time_limit(480s)
  tab = open_to_grow()
  before = corals(tab)
  press_at(tab, 640, 667)
  expect corals(tab) == before
  tab.pointer_up()
  wait(2s)
  expect corals(tab) == before + ["Ember Fans coral 2"]
}

test "with Grow reef on, a tap in the corner plants a reef clear of the edge" {
  set_time_limit(480s)
  tab = open_to_grow()
  click_at(tab, 4, 4)
  expect corals(tab)[7..] == ["Ember Fans coral 2"]
  expect middle_of_label(tab, "Ember Fans").round() == 106.0
}

test "with Grow reef on, a held press goes on at its spot when the pointer strays" {
  set_time_limit(480s)
  tab = open_to_grow()
  before = corals(tab)
  press_at(tab, 640, 667)
  wait(1s)
  move_to(tab, 840, 600)
  wait(1s)
  tab.pointer_up()
  expect corals(tab) == before + ["Ember Fans coral 5"]
  expect is_ember_fans_centered(tab)
}

fn is_ember_fans_centered(tab: BrowserTab) -> Bool {
  (middle_of_label(tab, "Ember Fans") - 640.0).abs() < 2.0
}

test "with Grow reef on, any press that's dragged within 0.3 seconds only moves the view" {
  set_time_limit(480s)
  tab = open_to_grow()
  untouched = corals(tab)

  // These are on sand, on coral and on a fish.
  for (x, y) in [(1000, 80), (640, 450), (500, 430)] {
    for delay in [0ms, 160ms, 290ms] {
      for key in ["0", "+"] { tab.press(key) }
      before = label_of(tab, "Brain Rock").x
      touch_at(tab, x, y)
      wait(delay)
      slide_to(tab, x + 40, y)
      wait(1s)
      tab.finger_up()
      expect corals(tab) == untouched and label_of(tab, "Brain Rock").x == before + 40.0
    }
  }
}

test "with Grow reef on, a press grows the same coral however the view moves meanwhile" {
  set_time_limit(480s)
  tab = open_to_grow()
  untouched = corals(tab)

  // The view moves during a tap, before a hold has begun to grow, or after.
  (before_move, after_move, richness) = each((100ms, 190ms, 2), (100ms, 1.4s, 4), (310ms, 1.2s, 4))
  for way in ["left", "up", "+", "wheel"] {
    tab.click("New lagoon")
    press_at(tab, 640, 667)
    wait(before_move)
    for _ in 0..4 {
      if way == "wheel" {
        tab.scroll_by(css("canvas"), 0.0, -200.0)
      } else {
        for key in ["+", way] { tab.press(key) }
      }
    }

    wait(after_move)
    tab.pointer_up()
    tab.press("0")
    expect corals(tab) == untouched + ["Ember Fans coral {richness}"]
    expect is_ember_fans_centered(tab)
  }
}
