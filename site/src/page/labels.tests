import test_tabs { css, wait }
import ./sights { is_clear_of }
import ./viewer { grow_at, open_page, phone }

with test_tabs

test "the toolbar hides no label of a reef that's planted beside it, however rich that grows" {
  set_time_limit(480s)
  tab = open_page()
  grow_at(tab, 640, 667, held_for: each(0s, 5s))
  wait(12s)
  expect tab.count(css(".tag:nth-of-type(8) .bead")) > 0
  expect is_clear_of(tab, ".toolbar", ".tag")
}

test "on a phone, a label is lifted clear of the toolbar, the journal and the label above" {
  set_time_limit(480s)
  tab = open_page(on: phone(390, 800))
  grow_at(tab, each(165, 330), 728, held_for: 2s)
  wait(12s)
  expect tab.count(css(".tag:nth-of-type(8) .bead")) > 0
  expect is_clear_of(tab, ".toolbar", ".tag") and is_clear_of(tab, ".journal", ".tag")

  labels = tab.bounding_boxes(css(".tag"))
  expect not labels[..7].any(label => label.overlaps(labels[7]))
}

fn tag_at(x: F32, y: F32) -> Tag {
  Tag { reef: 0, name: "", richness: 2, reef_at: vec2(x, y), at: vec2(x, y + 10), beads: [] }
}

test "a label stays under its reef if it's to one side of the toolbar, or the reef is out of sight" {
  lens = Lens.new(vec2(192, 120), vec2(1920, 1200))
  tags = [tag_at(96, 105), tag_at(160, 105), tag_at(96, 121)]
  expect points_of(tags, lens) == [vec2(960, 1093), vec2(1600, 1150), vec2(960, 1310)]
}

test "a long queue is moved clear of the story panel" {
  beads = List.filled_by(40, id => report.Bead { id, sex: "female", width: 8, is_away: false })
  lens = Lens.new(vec2(192, 120), vec2(1280, 800), has_panel: true)
  expect points_of([Tag { ..tag_at(16, 60), beads }], lens)[0].x == 380 + 412 / 2
}
