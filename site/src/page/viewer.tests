// Helpers for the tests that use a mouse on the opening lagoon, in a window of 1280 by 800.
import test_tabs { BrowserTab, css, open_blank_tab, wait }

// Nothing is drawn, which is much quicker.
pub fn open_window() -> BrowserTab {
  tab = open_blank_tab()
  tab.add_gpu()
  tab.visit("/")
  tab.set_gpu_drawing(false)
  tab.set_frame_rate(5)
  tab
}

// This one has a touch screen, and if it's upright, the tall lagoon.
pub fn open_phone(width: Int = 390, height: Int = 800) -> BrowserTab {
  tab = open_blank_tab()
  tab.add_gpu()
  tab.add_touch_screen()
  tab.resize(width, height)
  tab.visit("/")
  tab.set_gpu_drawing(false)
  tab.set_frame_rate(5)
  tab
}

pub fn move_to(tab: BrowserTab, x: Int, y: Int) { tab.point_at(css("canvas"), F64(x), F64(y)) }

pub fn press_at(tab: BrowserTab, x: Int, y: Int) {
  move_to(tab, x, y)
  tab.pointer_down()
}

pub fn click_at(tab: BrowserTab, x: Int, y: Int) {
  press_at(tab, x, y)
  tab.pointer_up()
}

// He's only here at the start.
pub fn press_juno(tab: BrowserTab) { press_at(tab, 528, 424) }

pub fn lift_at_brain_rock(tab: BrowserTab) {
  move_to(tab, 180, 335)
  tab.pointer_up()
}

// A finger lands on whatever is at this point of the window.
pub fn touch_at(tab: BrowserTab, x: Int, y: Int, finger: Int = 1) {
  tab.finger_down(css("body"), F64(x), F64(y), finger: finger)
}

pub fn slide_to(tab: BrowserTab, x: Int, y: Int) { tab.finger_move(css("body"), F64(x), F64(y)) }

pub fn tap_at(tab: BrowserTab, x: Int, y: Int) {
  touch_at(tab, x, y)
  tab.finger_up()
}

pub fn swipe(tab: BrowserTab, from: (Int, Int), to: (Int, Int)) {
  touch_at(tab, from.0, from.1)
  slide_to(tab, to.0, to.1)
  tab.finger_up()
}

// What the journal says, once it has had time to catch up.
pub fn journal_of(tab: BrowserTab) -> List<Text> {
  wait(200ms)
  tab.texts(css(".journal li"))
}

pub fn has_card(tab: BrowserTab, name: Str) -> Bool {
  tab.texts(css(".profile h2")).any(title => title.starts_with(name))
}

pub fn standing_on_card(tab: BrowserTab) -> List<Text> { tab.texts(css(".profile .standing")) }

// Moves are made in a pause, at the start.
pub fn open_paused() -> BrowserTab {
  tab = open_window()
  tab.press("p")
  tab
}

pub fn open_paused_phone(width: Int, height: Int) -> BrowserTab {
  tab = open_phone(width: width, height: height)
  tab.press("p")
  tab
}

// Runs the lagoon for this long, and pauses it again. The page's words then have time to catch up.
pub fn run_for(tab: BrowserTab, time: Duration) {
  tab.press("p")
  wait(time)
  tab.press("p")
  wait(200ms)
}

pub fn grow_at(tab: BrowserTab, x: Int, y: Int) {
  tab.press("g")
  click_at(tab, x, y)
}

pub fn drag_juno_to(tab: BrowserTab, x: Int, y: Int) {
  press_juno(tab)
  move_to(tab, x, y)
  tab.pointer_up()
}

// ## What the story panel says

pub fn titles(tab: BrowserTab) -> List<Text> { tab.texts(css(".story [role=tab]")) }

pub fn shown(tab: BrowserTab) -> Text { tab.texts(css(".story [aria-selected=true]")).join("") }

pub fn sentences(tab: BrowserTab) -> List<Text> { tab.texts(css(".step .sentence")) }

pub fn causes(tab: BrowserTab) -> List<Text> {
  tab.texts(css(".step .when")).map(when => "{when.cut_text(", ").1 else ""}")
}

pub fn counts(tab: BrowserTab) -> Text { tab.texts(css(".story .counts")).join("") }

pub fn ending(tab: BrowserTab) -> List<Text> { tab.texts(css(".ending p, .ending li")) }

pub fn cause_of(tab: BrowserTab, start: Str) -> Text? {
  causes(tab)[try sentences(tab).find_where(line => line.starts_with(start))]
}
