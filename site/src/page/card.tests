// What a fish's card says, and presses on it, or on the lagoon where it comes or goes.
import random
import test_tabs { BrowserTab, css, wait }
import ./sights { has_card, journal_of, label_of }
import ./viewer {
  click_at, drag_juno_to, lift_at, move_to, open_paused, phone, press_at, press_juno, run_for,
  slide_to, swipe, tap_at, touch_at,
}

with test_tabs

fn shows_card(tab: BrowserTab) -> Bool { tab.count(css(".profile")) == 1 }

// Where the fish stands, what it's doing, and the label of its gauge if it has one.
fn card_lines(tab: BrowserTab) -> List<Text> { tab.texts(css(".profile p, .profile label")) }

test "a male's card has no gauge, and a young female's shows her growing up" {
  set_time_limit(480s)
  tab = open_paused()
  click_at(tab, 528, 424)
  expect has_card(tab, "Juno") and tab.count(css(".profile progress")) == 0
  expect card_lines(tab) == ["Head of Fan Garden", "Making the rounds of the group."]

  click_at(tab, 282, 553)
  expect has_card(tab, "Wynn") and tab.count(css(".profile progress")) == 1
  expect tab.texts(css(".profile small")) == ["female, 1.2 g, impatient"]
  expect card_lines(tab)
    == ["Behind 5 others at The Terraces", "Grazing, and watching her rivals.", "Growing up"]
}

test "a fish in the net is in no group, and no reef is named when he's netted from the sand" {
  set_time_limit(480s)
  tab = open_paused()
  press_juno(tab)
  move_to(tab, 640, 667)
  wait(200ms)
  expect has_card(tab, "Juno") and card_lines(tab) == ["In no group", "Resting in your net."]

  tab.pointer_up()
  press_at(tab, 640, 667)
  move_to(tab, 900, 700)
  expect journal_of(tab).last() == "You netted Juno."
}

test "the card of a male who has been driven off says that he's roving" {
  set_time_limit(480s)
  tab = open_paused()
  drag_juno_to(tab, 180, 335)
  tab.press("s")
  run_for(tab, 4s)
  tab.click(css(".step"))
  expect has_card(tab, "Kai") and card_lines(tab) == ["In no group", "Roving, with no territory."]
}

test "a scout's bead is faint in her own queue, and her card says where she's heading" {
  set_time_limit(480s)
  tab = open_paused()
  run_for(tab, 15s)
  expect tab.count(css(".bead.away")) == 1
  expect tab.count(css(".tag:has(.bead.away)"), showing: "Fan Garden") == 1
  click_at(tab, 887, 133)
  expect has_card(tab, "River") and card_lines(tab)[1] == "Heading for Fan Garden."
}

test "a tap on the card puts it away, and only the next tap there plants a reef" {
  set_time_limit(480s)
  tab = open_paused(on: phone(390, 800))
  tap_at(tab, 152, 354)
  tab.tap("Grow reef")
  expect has_card(tab, "Juno")
  tap_at(tab, 350, 30)
  expect journal_of(tab) == [] and tab.count(css(".tag")) == 7 and not shows_card(tab)
  expect tab.texts(css(".tally")) == ["Drag a blue-headed male to another reef."]

  tap_at(tab, 350, 30)
  expect journal_of(tab) == ["You planted Ember Fans."]
}

test "a swipe across the card doesn't net the fish that it hides" {
  set_time_limit(480s)
  tab = open_paused(on: phone(390, 664))
  tap_at(tab, 228, 423)
  swipe(tab, (130, 95), (380, 60))
  expect journal_of(tab) == [] and has_card(tab, "Saffron")
}

test "a card that appears under a tap stays" {
  set_time_limit(480s)
  tab = open_paused(on: phone(390, 664))
  tap_at(tab, 130, 95)
  wait(1s)
  expect has_card(tab, "Nova")
}

test "a fish can be dragged under her own card, and let go there" {
  set_time_limit(480s)
  tab = open_paused(on: phone(390, 664))
  swipe(tab, (228, 423), (170, 100))
  expect journal_of(tab) == ["You let Saffron go at Brain Rock."] and has_card(tab, "Saffron")
}

test "a card that only shows because the mouse is over a fish doesn't keep it from her" {
  set_time_limit(480s)
  tab = open_paused(on: phone(390, 664))
  move_to(tab, 130, 95)
  wait(400ms)
  expect has_card(tab, "Nova")
  tab.pointer_down()
  lift_at(tab, 195, 310)
  expect journal_of(tab) == ["You let Nova go at Fan Garden."]
}

test "a click on a chosen step's card puts it away, and leaves the step chosen" {
  set_time_limit(480s)
  tab = open_paused()
  drag_juno_to(tab, 180, 335)
  run_for(tab, 4s)
  for key in ["s", each("n", "g")] { tab.press(key) }
  tab.click(css(".step"))
  expect has_card(tab, "Kai")
  tab.point_at(css("body"), 1150.0, 50.0)
  tab.pointer_down()
  tab.pointer_up()
  wait(400ms)
  expect not shows_card(tab) and tab.attribute(css(".step"), "aria-pressed") == "true"
  expect tab.count(css(".story [role=tab]")) == 1
}

type Gesture = tap | hold | swipe | cancel

// It's kept clear of the card's round corners.
fn point_on_card(tab: BrowserTab, edit luck: random.Rng) -> (Int, Int) {
  card = tab.bounding_box(css(".profile"))
  (
    (card.x + 6.0 + luck.float() * (card.width - 12.0)).to_int_clamped(),
    (card.y + 6.0 + luck.float() * (card.height - 12.0)).to_int_clamped(),
  )
}

fn use_finger(tab: BrowserTab, gesture: Gesture, x: Int, y: Int) {
  touch_at(tab, x, y)
  if gesture == :hold { wait(1s) }
  if gesture == :swipe { slide_to(tab, 100, 250) }
  if gesture == :cancel { tab.cancel_touch() } else { tab.finger_up() }
}

fn use_mouse(tab: BrowserTab, gesture: Gesture, x: Int, y: Int) {
  tab.point_at(css("body"), F64(x), F64(y))
  tab.pointer_down()
  if gesture == :hold { wait(1s) }
  if gesture == :swipe { move_to(tab, 100, 250) }
  tab.pointer_up()
}

test "any press that begins on the card leaves the lagoon alone, and one that's still closes it" {
  set_time_limit(480s)
  (width, height, juno) = each((390, 664, (157, 294)), (667, 331, (287, 175)))
  tab = open_paused(on: phone(width, height))
  var luck = random.new(width)
  for tool in ["n", "g"] {
    for gesture in Gesture.all {
      for is_mouse in [false, gesture != :cancel] {
        tab.press("n")
        if not shows_card(tab) { tap_at(tab, juno.0, juno.1) }
        tab.press(tool)
        (x, y) = point_on_card(tab, edit luck)
        if is_mouse { use_mouse(tab, gesture, x, y) } else { use_finger(tab, gesture, x, y) }
        expect journal_of(tab) == []
        expect if gesture is :tap | :hold { not shows_card(tab) } else { has_card(tab, "Juno") }
      }
    }
  }
}

test "a second finger on the card doesn't let go of the fish in the net" {
  set_time_limit(480s)
  tab = open_paused(on: phone(390, 800))
  touch_at(tab, 152, 354)
  slide_to(tab, 300, 300)
  touch_at(tab, 200, 40, finger: 2)
  tab.finger_up(finger: 2)
  expect journal_of(tab) == ["You netted Juno at Fan Garden."] and not shows_card(tab)

  slide_to(tab, 165, 125)
  tab.finger_up()
  expect journal_of(tab) == ["You let Juno go at Brain Rock."]
}

// A card that lingered would have a press go through it.
test "the card of a hovering mouse goes as soon as a press there wouldn't take its fish" {
  set_time_limit(480s)
  tab = open_paused(on: phone(390, 664))
  move_to(tab, 130, 95)
  expect has_card(tab, "Nova")
  if each(false, true) { tab.press("g") } else { move_to(tab, 350, 30) }
  expect not shows_card(tab)
}

test "the wheel zooms in on the place under the pointer, even over the card" {
  set_time_limit(480s)
  tab = open_paused()
  click_at(tab, 528, 424)
  (card, before) = (tab.bounding_box(css(".profile")), label_of(tab, "Bare Knuckle"))
  tab.point_at(css("body"), card.x + card.width / 2.0, card.y + card.height / 2.0)
  tab.scroll_by(css(".profile"), 0.0, -300.0)

  // That reef is below the card and to its left.
  after = label_of(tab, "Bare Knuckle")
  expect after.x < before.x - 20.0 and after.y > before.y + 20.0
}
