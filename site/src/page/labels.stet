// Where each reef's label goes in the window. It hangs under its reef, unless it would be hidden
// there.
import shading { Vec2, vec2 }
import ./layout { bead_gap, label_height, queue_padding, toolbar_width, widest_name }
import ./lens { Lens }
import ./report { Tag }

// Something that a label has to stay above. `top` is the middle of its top edge.
data Obstacle { top: Vec2, width: F32 }

// The middle of the top edge of each of these labels.
pub fn points_of(tags: [Tag], lens: Lens) -> List<Vec2> {
  var points = tags.map(tag => lens.point_of(tag.at))
  var obstacles: List<Obstacle> = [toolbar_in(lens.window)]

  // A label that's lifted may lift another in turn, so the lowest go first.
  for index in List.filled_by(tags.size, k => k).sorted_by(k => -tags[k].at.y) {
    (reef, width) = (lens.point_of(tags[index].reef_at), width_of(tags[index]))
    if reef.y > lens.window.y { continue }

    // A long queue would reach under the story panel.
    edit point = points[index]
    if 0 < lens.room_left() < reef.x { point.x = max(point.x, lens.room_left() + width / 2) }

    floor = obstacles
      .filter(one => (one.top.x - point.x).abs() < (one.width + width) / 2)
      .map(one => one.top.y)
      .min()
    if floor is some(y) and point.y + label_height > y {
      point.y = y - label_height
      obstacles.push(Obstacle { top: point, width })
    }
  }

  points
}

fn toolbar_in(window: Vec2) -> Obstacle {
  Obstacle {
    top: vec2(window.x / 2, window.y - F32(layout.label_clearance(window))),
    width: toolbar_width,
  }
}

fn width_of(tag: Tag) -> F32 {
  F32(max(tag.beads.sum(bead => bead.width + bead_gap) + 2 * queue_padding, widest_name))
}
