// All the fish as the picture shows them: who is in front of whom, and whom a pointer is on.
import shading { Vec2 }
import ../life/net
import ../life/world { World }
import ../rules/fish { FishId }
import ./figure { Figure }

// Small females go in front of large ones, males in front of them, and those who are changing in
// front of all.
pub fn back_to_front(world: World) -> List<(FishId, Figure)> {
  world.society.fish
    .map((id, one) => (id, Figure.of(one, world.wrasses[id], world.clock())))
    .sorted_by(((_, one)) => (one.is_changing(), one.change, -one.length))
}

pub fn fish_at(world: World, place: Vec2, reach: F32) -> FishId? {
  net.fish_near(world, place, reach)
}
