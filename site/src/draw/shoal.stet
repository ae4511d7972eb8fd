// All the fish as the picture shows them: who is in front of whom, and whom a pointer is on.
import shading { Vec2 }
import ../life/world { World }
import ../rules/fish { FishId }
import ./figure { Figure }

// Small females go in front of large ones, males in front of them, and those who are changing in
// front of all.
pub fn back_to_front(world: World) -> List<(FishId, Figure)> {
  world.society.fish
    .map((id, one) => (id, Figure.of(one, world.wrasses[id], world.clock())))
    .sorted_by(((_, one)) => (one.is_changing(), one.change, -one.length))
}

// The fish that's drawn in front at this place, or else the nearest within reach. One who has more
// than half faded doesn't hide another.
pub fn fish_at(world: World, place: Vec2, reach: F32) -> FishId? {
  drawn = back_to_front(world).filter(((_, one)) => one.covers(place))
  front = drawn.last_where(((_, one)) => one.opacity >= 0.5) else drawn.last()
  front?.0 else fish_near(world, place, reach)
}

// The nearest fish to a place, if any is within reach of it.
fn fish_near(world: World, at: Vec2, reach: F32) -> FishId? {
  (id, distance) =
    try world.wrasses.map((id, one) => (id, (one.body.at - at).length())).min_by(pair => pair.1)
  if distance <= reach { id } else { none }
}
