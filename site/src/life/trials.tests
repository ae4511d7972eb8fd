// Helpers for the tests of the living world.
import ../rules/fish { FishId, ReefId }
import ./world { World }

// Each step is one tick long, which is coarser than the page's and much quicker.
pub fn run(edit world: World, seconds: Int) {
  for _ in 0..seconds * 10 { world.step(0.1) }
}

// The ids in a group, from its head down.
pub fn line_at(world: World, reef: ReefId) -> List<FishId> {
  world.society.queue(reef).map(one => one.id)
}
