// Helpers for the tests of the living world.
import ../rules/fish { FishId, ReefId }
import ./cascade { Cause }
import ./journal { News }
import ./world { World }

// Each step is one tick long, which is coarser than the page's and much quicker.
pub fn run(edit world: World, seconds: Int) {
  for _ in 0..seconds * 10 { world.step(0.1) }
}

// The ids in a group, from its head down.
pub fn line_at(world: World, reef: ReefId) -> List<FishId> {
  world.society.queue(reef).map(one => one.id)
}

// Returns false if it hasn't come true within this many seconds.
pub fn run_until(edit world: World, seconds: Int, is_done: fn(World) -> Bool) -> Bool {
  for _ in 0..seconds * 10 {
    world.step(0.1)
    if is_done(world) { return true }
  }

  false
}

pub fn has_news(world: World, matches: fn(News) -> Bool) -> Bool {
  world.journal.entries.any(entry => matches(entry.news))
}

// Begins a move that does nothing, for a test to put its own doings down to.
pub fn stage_move(edit world: World) -> Cause { world.journal.begin_move(world.now, :enriched(0)) }
