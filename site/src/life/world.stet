// The whole living lagoon. It knows nothing of the page or the GPU.
import shading { Vec2 }
import ../rules/coral { Richness }
import ../rules/society { Society }
import ./lagoon { Lagoon, Reef }

pub data World { society: Society, lagoon: Lagoon, time: F64 = 0.0 }

pub fn World.new(is_tall: Bool = false) -> World {
  var world = World { society: Society(), lagoon: Lagoon.new(is_tall) }
  for plot in lagoon.first_plots { world.add_reef(world.lagoon.place_of(plot), plot.richness) }
  world
}

fn World.add_reef(edit self, at: Vec2, richness: Richness) {
  id = @society.found_reef(richness)
  @lagoon.reefs.push(Reef { id, at, lushness: F32(richness) })
}

pub fn World.step(edit self, seconds: F32) { @time += seconds }
