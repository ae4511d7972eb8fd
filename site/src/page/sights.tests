// Helpers that read what the page shows: its words, where things are, and the picture.
import shading { Vec2, vec2 }
import test_tabs { BoundingBox, BrowserTab, TestColor, css, wait }
import ./lens { Lens }

// ## What the page says

// What the journal says, once it has had time to catch up.
pub fn journal_of(tab: BrowserTab) -> List<Text> {
  wait(200ms)
  tab.texts(css(".journal li"))
}

pub fn gold_lines(tab: BrowserTab) -> List<Text> { tab.texts(css(".journal li.yours")) }

pub fn has_card(tab: BrowserTab, name: Str) -> Bool {
  tab.texts(css(".profile h2")).any(title => title.starts_with(name))
}

pub fn standing_on_card(tab: BrowserTab) -> List<Text> { tab.texts(css(".profile .standing")) }

// ## What the story panel says

pub fn titles(tab: BrowserTab) -> List<Text> { tab.texts(css(".story [role=tab]")) }

pub fn shown(tab: BrowserTab) -> Text { tab.texts(css(".story [aria-selected=true]")).join("") }

pub fn sentences(tab: BrowserTab) -> List<Text> { tab.texts(css(".step .sentence")) }

pub fn causes(tab: BrowserTab) -> List<Text> {
  tab.texts(css(".step .when")).map(when => "{when.cut_text(", ").1 else ""}")
}

pub fn counts(tab: BrowserTab) -> Text { tab.texts(css(".story .counts")).join("") }

pub fn ending(tab: BrowserTab) -> List<Text> { tab.texts(css(".ending p, .ending li")) }

pub fn cause_of(tab: BrowserTab, start: Str) -> Text? {
  causes(tab)[try sentences(tab).find_where(line => line.starts_with(start))]
}

// ## Where things are

// `slack` is how many pixels it may stick out by, since a box only scrolls by whole ones.
pub fn is_inside(tab: BrowserTab, target: Str, box: Literal, slack: F64 = 0.0) -> Bool {
  (inner, outer) = (tab.bounding_box(target), tab.bounding_box(css(box)))
  outer.x - slack <= inner.x
    and inner.x + inner.width <= outer.x + outer.width + slack
    and outer.y - slack <= inner.y
    and inner.y + inner.height <= outer.y + outer.height + slack
}

// None of the `others` overlaps this box.
pub fn is_clear_of(tab: BrowserTab, box: Literal, others: Literal) -> Bool {
  (one, rest) = (tab.bounding_box(css(box)), tab.bounding_boxes(css(others)))
  expect not rest.is_empty()
  not rest.any(other => other.overlaps(one))
}

pub fn label_of(tab: BrowserTab, reef: Str) -> BoundingBox {
  tab.bounding_box(css(".tag", showing: reef))
}

// How far the middle of this reef's label is from the window's left.
pub fn middle_of_label(tab: BrowserTab, reef: Str) -> F64 {
  label = label_of(tab, reef)
  label.x + label.width / 2.0
}

// ## The picture

pub fn is_male_green(color: TestColor) -> Bool {
  color.g > 180 and color.g > color.r + 60 and color.g > color.b + 40
}

// A point on the arrow between the reefs at these places. An arrow bows to its right, so the way
// back is somewhere else.
pub fn point_along(lens: Lens, from: Vec2, to: Vec2, share: F32) -> Vec2 {
  bow = (to - from).perpendicular() * (share * (1 - share) * 0.45)
  lens.point_of(from.mix(to, share) + bow - vec2(0, 2))
}

// Looks for gold along the way, for longer than the gap between two of an arrow's points.
pub fn has_arrow(tab: BrowserTab, lens: Lens, from: Vec2, to: Vec2) -> Bool {
  List.filled_by(24, k => point_along(lens, from, to, 0.34 + F32(k) * 0.004)).any(point => {
    color = tab.color_at(css("canvas"), F64(point.x), F64(point.y))
    color.r > 190 and color.r > color.g > color.b + 40
  })
}
