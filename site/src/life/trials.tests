// Helpers for the tests of the living world.
import shading { Vec2 }
import ../rules/fish { FishId, ReefId }
import ./credit { Cause }
import ./journal { News }
import ./net
import ./world { World }

// Each step is one tick long, which is coarser than the page's and much quicker.
pub fn run(edit world: World, seconds: Int) {
  for _ in 0..seconds * 10 { world.step(0.1) }
}

// The ids in a group, from its head down.
pub fn line_at(world: World, reef: ReefId) -> List<FishId> {
  world.society.queue(reef).map(one => one.id)
}

// Returns false if it hasn't come true within this many seconds.
pub fn run_until(edit world: World, seconds: Int, is_done: fn(World) -> Bool) -> Bool {
  for _ in 0..seconds * 10 {
    world.step(0.1)
    if is_done(world) { return true }
  }

  false
}

pub fn has_news(world: World, matches: fn(News) -> Bool) -> Bool {
  world.journal.entries.any(entry => matches(entry.news))
}

// Begins a move that does nothing, for a test to put its own doings down to.
pub fn stage_move(edit world: World) -> Cause { world.journal.begin_move(world.now, :enriched(0)) }

// Nobody goes scouting, either of her own accord or because a reef is stirred.
pub fn keep_everyone_home(edit world: World) {
  for _, edit wrasse in world.wrasses {
    (wrasse.next_trip_at, wrasse.rests_until) = (99_999, 99_999)
  }
}

// ## Moving a fish. No time passes, so the net's bag is left behind, as it is by a flick.

pub fn let_go_at(edit world: World, place: Vec2) {
  world.net.hand = place
  net.release(edit world)
}

pub fn drag(edit world: World, id: FishId, place: Vec2) {
  net.scoop(edit world, id)
  let_go_at(edit world, place)
}

pub fn drag_to_reef(edit world: World, id: FishId, reef: ReefId) {
  drag(edit world, id, world.lagoon.reefs[reef].at)
}
