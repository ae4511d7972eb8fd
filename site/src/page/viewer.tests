// Helpers that open the page, and do there what a viewer would with a mouse, a finger or the keys.
// Points are in the window's pixels. sights.tests has the helpers that read what comes of it.
import test_tabs { BrowserTab, css, open_blank_tab, wait }

// ## Opening the page

pub data Device { width: Int, height: Int, has_touch_screen: Bool = false }

const computer = Device { width: 1280, height: 800 }

// Each of the lagoon's units is 5 pixels in this window.
pub const small_computer = Device { width: 960, height: 600 }

// One that's upright gets the tall lagoon.
pub fn phone(width: Int, height: Int) -> Device { Device { width, height, has_touch_screen: true } }

// Drawing is slow in a test. So unless the page `is_drawn`, it has no picture and few frames.
pub fn open_page(on: Device = computer, is_drawn: Bool = false) -> BrowserTab {
  tab = open_blank_tab()
  tab.add_gpu()
  if on.has_touch_screen { tab.add_touch_screen() }
  tab.resize(on.width, on.height)
  tab.visit("/")
  if is_drawn { wait(50ms) } else { stop_drawing(tab) }
  tab
}

// No time has passed, so every fish is where she starts.
pub fn open_paused(on: Device = computer) -> BrowserTab {
  tab = open_page(on: on)
  tab.press("p")
  tab
}

// ## Time

pub fn stop_drawing(tab: BrowserTab) {
  tab.set_gpu_drawing(false)
  tab.set_frame_rate(5)
}

// This gives a page that isn't being drawn a picture to look at.
pub fn draw_a_frame(tab: BrowserTab) {
  tab.set_gpu_drawing(true)
  wait(200ms)
  tab.set_gpu_drawing(false)
}

// Runs a paused lagoon for this long, and pauses it again. The page's words then have time to catch
// up.
pub fn run_for(tab: BrowserTab, time: Duration) {
  tab.press("p")
  wait(time)
  tab.press("p")
  wait(200ms)
}

// ## The mouse

pub fn move_to(tab: BrowserTab, x: Int, y: Int) { tab.point_at(css("canvas"), F64(x), F64(y)) }

// The button stays down until it's lifted.
pub fn press_at(tab: BrowserTab, x: Int, y: Int) {
  move_to(tab, x, y)
  tab.pointer_down()
}

pub fn lift_at(tab: BrowserTab, x: Int, y: Int) {
  move_to(tab, x, y)
  tab.pointer_up()
}

pub fn click_at(tab: BrowserTab, x: Int, y: Int, held_for: Duration = 0s) {
  press_at(tab, x, y)
  if held_for > 0s { wait(held_for) }
  tab.pointer_up()
}

// Grow reef is still the tool afterward.
pub fn grow_at(tab: BrowserTab, x: Int, y: Int, held_for: Duration = 0s) {
  tab.press("g")
  click_at(tab, x, y, held_for: held_for)
}

// These three are for the lagoon that a `computer` opens with, and Juno is only here at the start.
pub fn press_juno(tab: BrowserTab) { press_at(tab, 528, 424) }

pub fn lift_at_brain_rock(tab: BrowserTab) { lift_at(tab, 180, 335) }

// He's let go there.
pub fn drag_juno_to(tab: BrowserTab, x: Int, y: Int) {
  press_juno(tab)
  lift_at(tab, x, y)
}

// ## Fingers

// A finger lands on whatever is at this point of the window.
pub fn touch_at(tab: BrowserTab, x: Int, y: Int, finger: Int = 1) {
  tab.finger_down(css("body"), F64(x), F64(y), finger: finger)
}

pub fn slide_to(tab: BrowserTab, x: Int, y: Int) { tab.finger_move(css("body"), F64(x), F64(y)) }

pub fn tap_at(tab: BrowserTab, x: Int, y: Int) {
  touch_at(tab, x, y)
  tab.finger_up()
}

pub fn swipe(tab: BrowserTab, from: (Int, Int), to: (Int, Int)) {
  touch_at(tab, from.0, from.1)
  slide_to(tab, to.0, to.1)
  tab.finger_up()
}
