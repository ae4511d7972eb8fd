// Two fish meet when they swim close to each other. That's the only way that either is held back
// from changing, or learns of a rival.
import shading { Vec2 }
import ../rules/fish { FishId }
import ./cascade
import ./travel
import ./world { World }

pub const meeting_distance: F32 = 7
const elbow_room: F32 = 5

pub fn hold(edit world: World) {
  for _, edit wrasse in world.wrasses {
    wrasse.body.nudge = Vec2.zero()
    wrasse.rivals.forget_stale(world.now)
  }

  swimmers =
    world.wrasses.map((id, wrasse) => (id, wrasse.body.at)).filter(pair => pair.0 != world.net.held)
  for i, (a, here) in swimmers {
    for (b, there) in swimmers[..i] {
      gap = there - here
      if gap.length_squared() < meeting_distance * meeting_distance {
        introduce(edit world, a, b)
        keep_apart(edit world, a, b, gap)
        settle_dispute(edit world, a, b)
      }
    }
  }
}

pub fn introduce(edit world: World, a: FishId, b: FishId) {
  world.society.meet(a, b)
  (first, second) = (world.society.fish[a], world.society.fish[b])
  world.wrasses[a].rivals.note(first, second, world.now)
  world.wrasses[b].rivals.note(second, first, world.now)
}

fn keep_apart(edit world: World, a: FishId, b: FishId, gap: Vec2) {
  push = gap.normalize_or_zero() * (max(elbow_room - gap.length(), 0) * 1.3)
  world.wrasses[a].body.nudge -= push
  world.wrasses[b].body.nudge += push
}

// A reef has room for one male, so when two of them meet there, the smaller has to go.
fn settle_dispute(edit world: World, a: FishId, b: FishId) {
  (first, second) = (world.society.fish[a], world.society.fish[b])
  :home(reef) = first.place else return
  if first.sex != :male or second.sex != :male or second.place != first.place { return }

  (winner, loser) = if first.outranks(second) { (a, b) } else { (b, a) }
  travel.send_wandering(edit world, loser)
  cause = cascade.cause_at(world, reef)
  world.wrasses[loser].cause = cause
  world.record(:driven_off(loser, winner, reef), cause)
}
