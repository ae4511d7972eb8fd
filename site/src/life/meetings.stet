// Two fish meet when they swim close to each other. That's the only way that either is held back
// from changing, or learns of a rival.
import shading { Vec2 }
import ../rules/fish { Fish, FishId, holds_back }
import ../rules/society { Society }
import ./credit
import ./ending { is_awaited }
import ./promises { keeps_promises }
import ./travel
import ./world { World }

pub const meeting_distance: F32 = 7
const elbow_room: F32 = 5

// `gap` runs from `a` to `b`.
data Pair { a: FishId, b: FishId, gap: Vec2 }

// Two fish who are both in the water, and less than 7 apart. It doesn't matter what they're doing.
spec fn are_meeting(world: World, a: FishId, b: FishId) -> Bool {
  is_within_reach(world, a, b) or is_within_reach(world, b, a)
}

spec fn is_within_reach(world: World, younger: FishId, elder: FishId) -> Bool {
  elder < younger
    and world.net.held != younger
    and world.net.held != elder
    and world.wrasses.has(younger)
    and world.wrasses.has(elder)
    and (world.wrasses[elder].body.at - world.wrasses[younger].body.at).length_squared() < 7 * 7
}

pub spec fn is_held_back(world: World, female: Fish) -> Bool {
  any id, other in world.society.fish {
    are_meeting(world, female.id, id) and holds_back(other, female)
  }
}

// No female has come to the head of her group, or lost her place there.
pub spec fn keeps_heads(before: Society, after: Society) -> Bool {
  every female: Fish { after.has_senior(female) == before.has_senior(female) }
}

pub fn hold(edit world: World) {
  // A female's wait starts over if she's meeting anyone who holds her back, and only then.
  claim every id, was in old world.society.fish {
    if was.sex == :female {
      world.society.fish.get(id) == was.restarted_if(is_held_back(old world, was))
    }
  }

  claim keeps_heads(old world.society, world.society)
  claim keeps_promises(old world, world)

  pairs = close_pairs(world)
  prove every _, was in world.society.fish {
    is_held_back(world, was) == any pair in pairs { is_held_back_in(world.society, pair, was) }
  }

  for _, edit wrasse in world.wrasses {
    wrasse.body.nudge = Vec2.zero()
    wrasse.rivals.forget_stale(world.now)
  }

  introduce_all(edit world, pairs)

  // Disputes come last, so that a male who loses one has still held back the females beside him.
  spec met = world.society.fish
  for pair in pairs {
    invariant keeps_promises(old world, world)
    invariant keeps_heads(old world.society, world.society)
    invariant every id, was in met { was.sex != :female or world.society.fish.get(id) == was }

    keep_apart(edit world, pair.a, pair.b, pair.gap)
    settle_dispute(edit world, pair.a, pair.b)
  }
}

spec fn is_held_back_in(society: Society, pair: Pair, female: Fish) -> Bool {
  (pair.a == female.id and society.fish.get(pair.b) is some(b) and holds_back(b, female))
    or (pair.b == female.id and society.fish.get(pair.a) is some(a) and holds_back(a, female))
}

fn introduce_all(edit world: World, pairs: [Pair]) {
  claim every id, was in old world.society.fish {
    is_held = any pair in pairs { is_held_back_in(old world.society, pair, was) }
    was.sex != :female or world.society.fish.get(id) == was.restarted_if(is_held)
  }

  claim keeps_heads(old world.society, world.society)
  claim keeps_promises(old world, world)

  for at, pair in pairs {
    invariant keeps_promises(old world, world)
    invariant every id: FishId {
      world.society.fish.has(id) == (old world.society.fish).has(id)
    }

    invariant every id, was in old world.society.fish {
      one = world.society.fish[id]
      one.sex == was.sex and one.size == was.size and one.place == was.place
    }

    invariant every id, was in old world.society.fish {
      is_held = any done in pairs[..at] { is_held_back_in(old world.society, done, was) }
      was.sex != :female or world.society.fish.get(id) == was.restarted_if(is_held)
    }

    introduce(edit world, pair.a, pair.b)
  }
}

// Each pair comes once, with the younger fish first.
fn close_pairs(world: World) -> List<Pair> {
  claim every pair in result { is_within_reach(world, pair.a, pair.b) }
  claim every a: FishId, b: FishId {
    if is_within_reach(world, a, b) {
      any pair in result { pair.a == a and pair.b == b }
    }
  }

  var pairs = List<Pair>()
  for a, younger in world.wrasses {
    invariant every x: FishId, y: FishId {
      if is_within_reach(world, x, y) and not _rest.has(x) {
        any pair in pairs { pair.a == x and pair.b == y }
      }
    }

    for b, elder in world.wrasses {
      invariant every pair in pairs { is_within_reach(world, pair.a, pair.b) }
      invariant every y: FishId {
        if is_within_reach(world, a, y) and not _rest.has(y) {
          any pair in pairs { pair.a == a and pair.b == y }
        }
      }

      if b >= a or world.net.held == a or world.net.held == b { continue }
      gap = elder.body.at - younger.body.at
      if gap.length_squared() < meeting_distance * meeting_distance {
        pairs.push(Pair { a, b, gap })
      }
    }
  }

  pairs
}

pub fn introduce(edit world: World, a: FishId, b: FishId) {
  // Each learns whether the other is a rival.
  claim world.wrasses[a].rivals.has(b) == old world.society.fish[b].outranks(world.society.fish[a])
  claim world.wrasses[b].rivals.has(a) == old world.society.fish[a].outranks(world.society.fish[b])
  claim keeps_promises(old world, world)

  world.society.meet(a, b)
  (first, second) = (world.society.fish[a], world.society.fish[b])
  world.wrasses[a].rivals.note(first, second, world.now)
  world.wrasses[b].rivals.note(second, first, world.now)
}

fn keep_apart(edit world: World, a: FishId, b: FishId, gap: Vec2) {
  claim identical(world.society, old world.society)
  claim keeps_promises(old world, world)

  push = gap.normalize_or_zero() * (max(elbow_room - gap.length(), 0) * 1.3)
  world.wrasses[a].body.nudge -= push
  world.wrasses[b].body.nudge += push
}

// A reef has room for one male, so when two of them meet there, the smaller has to go.
fn settle_dispute(edit world: World, a: FishId, b: FishId) {
  require a != b
  claim every id, was in old world.society.fish {
    was.sex == :male or world.society.fish.get(id) == was
  }

  claim keeps_heads(old world.society, world.society)
  claim keeps_promises(old world, world)

  (first, second) = (world.society.fish[a], world.society.fish[b])
  :home(reef) = first.place else return
  if first.sex != :male or second.sex != :male or second.place != first.place { return }

  (winner, loser) = if first.outranks(second) { (a, b) } else { (b, a) }
  cause = credit.cause_of_sharing(world, a, b)
  prove if cause.move() is some(move) { is_awaited(world, a, move) or is_awaited(world, b, move) }
  eviction = world.record(:driven_off(loser, winner, reef), cause)
  travel.send_wandering(edit world, loser, eviction)
}
