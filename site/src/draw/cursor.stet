// Rings that show what the viewer is looking at, and what a press would do.
import shading { Vec2, white }
import ../life/growth
import ../life/net
import ../life/world { World }
import ../life/wrasse
import ../rules/fish { FishId }
import ./mark { Mark, gold, pale }

// `grow_reef_at` is where the mouse is hovering with Grow reef.
pub data Cursor { fish: FishId? = none, grow_reef_at: Vec2? = none }

pub fn Cursor.marks(self, world: World) -> List<Mark> {
  var marks = List<Mark>()
  if @fish is some(id) and world.society.fish.get(id) is some(one) and one.place != :netted {
    radius = wrasse.length_of(one) * 0.5 + 2.4
    marks.push(mark.ring(world.wrasses[id].body.at, radius, pale.with_alpha(0.6)))
  }

  if world.net.held is not none and net.reef_under(world, world.net.hand) is some(id) {
    reef = world.lagoon.reefs[id]
    marks.push(mark.ring_on_floor(reef.at, reef.range() + 2, gold.with_alpha(0.7)))
  }

  if @grow_reef_at is some(at) {
    reef = world.lagoon.nearest_reef(at)
    marks.push(match growth.free_plot(world, at) {
      some(plot) => mark.ring_on_floor(plot, 10, white.with_alpha(0.7))
      none => mark.ring_on_floor(reef.at, reef.range(), gold.with_alpha(0.7))
    })
  }

  marks
}
