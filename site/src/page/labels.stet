// Where each reef's label goes in the window. It hangs under its reef, unless it would be hidden
// there. Sizes are in pixels, and are a little more than style.css ever makes them.
import shading { Vec2, vec2 }
import ./lens { Lens }
import ./report { Tag }

const label_height: F32 = 35
const widest_name: F32 = 144
const toolbar_size = vec2(480, 72)

// In a tall, narrow window the journal is above the toolbar.
const journal_height: F32 = 48

// Something that a label has to stay above. `top` is the middle of its top edge.
data Obstacle { top: Vec2, width: F32 }

// The middle of the top edge of each of these labels.
pub fn points_of(tags: [Tag], lens: Lens) -> List<Vec2> {
  var points = tags.map(tag => lens.point_of(tag.at))
  var obstacles: List<Obstacle> = [toolbar_in(lens)]

  // A label that's lifted may lift another in turn, so the lowest go first.
  for index in List.filled_by(tags.size, k => k).sorted_by(k => -tags[k].at.y) {
    (reef, width) = (lens.point_of(tags[index].reef_at), width_of(tags[index]))
    if reef.y > lens.window.y { continue }

    // A long queue would reach under the story panel.
    edit point = points[index]
    if 0 < lens.room_left() < reef.x { point.x = max(point.x, lens.room_left() + width / 2) }

    floor = obstacles
      .filter(one => (one.top.x - point.x).abs() < (one.width + width) / 2)
      .map(one => one.top.y)
      .min()
    if floor is some(y) and point.y + label_height > y {
      point.y = y - label_height
      obstacles.push(Obstacle { top: point, width })
    }
  }

  points
}

fn toolbar_in(lens: Lens) -> Obstacle {
  height =
    toolbar_size.y + (if lens.is_tall() and lens.window.x <= 900 { journal_height } else { 0 })
  Obstacle { top: vec2(lens.window.x / 2, lens.window.y - height), width: toolbar_size.x }
}

fn width_of(tag: Tag) -> F32 {
  max(F32(tag.beads.sum(bead => bead.width + 2) + 12), widest_name)
}
