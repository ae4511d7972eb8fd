// How reefs grow and dwindle, by the viewer's hand and with the seasons.
import shading { Vec2, vec2 }
import ../rules/coral { Richness }
import ../rules/fish { ReefId, ticks_per_second }
import ./cascade
import ./credit { Cause }
import ./journal { has_begun_move, keeps_tally }
import ./promises { keeps_promises }
import ./story { Deed }
import ./world { World }
import ./lagoon

// The least distance between two reefs, and from a reef to the lagoon's edge.
const spacing: F32 = 31
const margin = vec2(16, 20)

const seedling: Richness = 2

// Where a new reef would go if the viewer pressed here. It's none if there's no room for one.
pub fn free_plot(world: World, at: Vec2) -> Vec2? {
  plot = at.max(margin).min(world.lagoon.size - margin)
  is_crowded = world.lagoon.reefs.any(reef => (reef.at - plot).length() < spacing)
  if is_crowded or world.lagoon.reefs.size == lagoon.most_reefs { none } else { plot }
}

// One step of Grow reef. It plants a new reef if there's room, and otherwise enriches the nearest.
// Returns false if that one is as rich as coral can be. `is_repeat` means that this press has
// already grown something.
pub fn grow_reef(edit world: World, at: Vec2, is_repeat: Bool = false) -> Bool {
  claim identical(world.society.fish, old world.society.fish)

  // A press begins a move with its first step, and one that grows nothing isn't a move.
  claim result == (world.society.corals != old world.society.corals)
  claim if result and (not is_repeat or not old world.journal.is_pressed) {
    has_begun_move(old world.journal, world.journal)
  } else {
    keeps_tally(old world.journal, world.journal)
  }

  // Coral makes nobody the head of a group, so it never takes the credit for one who is.
  claim every id, wrasse in world.wrasses { wrasse.rose_by == (old world.wrasses)[id].rose_by }
  claim keeps_promises(old world, world)

  if free_plot(world, at) is some(plot) {
    cause = move_of_press(edit world, :planted(world.lagoon.reefs.size), is_repeat)
    plant(edit world, plot, cause)
    return true
  }

  reef = world.lagoon.nearest_reef(at).id
  richer = Richness.of(world.society.corals[reef].richness + 1) else return false
  cause = move_of_press(edit world, :enriched(reef), is_repeat)
  set_richness(edit world, reef, richer, cause)
  world.record(:enriched(reef), cause)
  true
}

// A press is one move, however many steps of coral it grows.
fn move_of_press(edit world: World, deed: Deed, is_repeat: Bool) -> Cause {
  if is_repeat {
    world.journal.resume_move(world.now, deed)
  } else {
    world.journal.begin_move(world.now, deed)
  }
}

fn plant(edit world: World, at: Vec2, cause: Cause) {
  id = world.add_reef(at, seedling)
  edit reef = world.lagoon.reefs[id]
  reef.lushness = 0
  reef.natural_richness = world.luck.between(4, 7)
  world.record(:planted(id), cause)
  cascade.stir(edit world, id, cause)
}

fn set_richness(edit world: World, reef: ReefId, richness: Richness, cause: Cause) {
  world.society.set_richness(reef, richness)
  cascade.stir(edit world, reef, cause)
}

const season = 45 * ticks_per_second

// Each season, one reef moves a level toward what its spot can support, give or take a little. So
// the queues never settle for good, and a reef that the viewer has enriched slowly thins again.
pub fn turn_seasons(edit world: World) {
  claim keeps_promises(old world, world)

  if world.now % season != 0 { return }
  reef = world.luck.below(world.lagoon.reefs.size)
  richness = world.society.corals[reef].richness
  aim = world.lagoon.reefs[reef].natural_richness + world.luck.between(-1, 1)
  if Richness.of(richness + (aim - richness).clamp(-1, 1)) is some(next) and next != richness {
    set_richness(edit world, reef, next, :nature)
  }
}

// Coral sprouts and shrinks in the viewer's own time, even while the world is paused.
pub fn show(edit world: World, seconds: F32) {
  claim identical(world.society, old world.society)
  claim keeps_promises(old world, world)

  for edit reef in world.lagoon.reefs {
    gap = F32(world.society.corals[reef.id].richness) - reef.lushness
    reef.lushness += gap * min(seconds * 2, 1)
  }
}
