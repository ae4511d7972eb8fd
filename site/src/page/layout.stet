// Decides what a window of any size gets. Sizes are in pixels.
//
// The story panel is laid out here alone, and style.css only styles it. The toolbar, the journal,
// the card and the labels are sized by style.css, so some numbers here have a twin there. Both
// files mark those with "Twin", and they have to be changed together.
import shading { Vec2 }

// ## Kinds of window

// It gets the tall lagoon if it's like this at the start, and the story panel goes along its
// bottom.
pub fn is_tall(window: Vec2) -> Bool { window.y > window.x }

// Twin: the media query for a narrow or low window, which puts a short journal above the toolbar.
fn is_narrow(window: Vec2) -> Bool { window.x <= 900 }

fn is_low(window: Vec2) -> Bool { window.y <= 500 }

// ## The toolbar and the labels

// Twin: `.toolbar`. This is the room that's kept for it, in the middle of the window's bottom edge.
// The page passes it on to the journal's rules in style.css.
pub const toolbar_width = 480
pub const toolbar_height = 72

// Twin: `.journal` in a narrow or low window.
const short_journal_height = 48

// How far above the window's bottom a label has to stay, if it's over the toolbar.
pub fn label_clearance(window: Vec2) -> Int {
  toolbar_height + (if is_tall(window) and is_narrow(window) { short_journal_height } else { 0 })
}

// Twins: `.tag` and `.queue`. A label is never quite as high as this, or its name as wide.
pub const label_height = 35
pub const widest_name = 144
pub const bead_gap = 2
pub const queue_padding = 6

// ## The story panel

// While the panel is open, the lagoon has the room that's right of this and above `room_bottom`.
pub fn room_left(window: Vec2) -> F32 {
  if is_tall(window) { 0 } else { min(window.x * 0.45, 380) }
}

pub fn room_bottom(window: Vec2) -> F32 {
  if is_tall(window) { window.y * 0.52 } else { window.y }
}

// `top`, `bottom` and `left` are its distances from those edges of the window. Its moves are in a
// column, or else in a row that scrolls sideways.
pub data Panel {
  top: Int,
  bottom: Int,
  left: Int,
  width: Int,
  has_moves_in_row: Bool,
  hides_heading: Bool,
}

pub fn panel_in(window: Vec2) -> Panel {
  if is_tall(window) { bottom_panel(window) } else { side_panel(window) }
}

fn bottom_panel(window: Vec2) -> Panel {
  Panel {
    top: room_bottom(window).to_int_clamped(),
    bottom: toolbar_height,
    left: 8,
    width: window.x.to_int_clamped() - 2 * 8,
    has_moves_in_row: true,
    hides_heading: false,
  }
}

// Twin: `.heading`, which a panel at the side starts below, unless the window is low.
const heading_height = 84

fn side_panel(window: Vec2) -> Panel {
  reaches_toolbar = window.x <= 1200

  // A small window can't spare much of a gap between the panel and the lagoon.
  gap = if window.x <= 760 { 4 } else { 28 }
  Panel {
    top: if is_low(window) { 8 } else { heading_height },
    bottom: if reaches_toolbar { toolbar_height } else { 12 },
    left: 12,
    width: room_left(window).to_int_clamped() - 12 - gap,
    has_moves_in_row: is_low(window),
    hides_heading: is_low(window),
  }
}

// A compact panel can't keep the counts and the ending in sight and still show a whole step, so
// they scroll with the steps. Showing them all takes about 300 each way with the moves in a row,
// and 440 in height with a column of moves, which may take a third of that. A panel at the side is
// never over 340 wide, so any that's so narrow is taken to need the 440.
pub fn Panel.is_compact(self, window: Vec2) -> Bool {
  height = window.y.to_int_clamped() - @top - @bottom
  @width < 300 or height < (if @width <= 340 { 440 } else { 300 })
}
