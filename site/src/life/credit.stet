// What a fish's place in life goes back to. It's noted as it comes about, because the change that
// follows may be many minutes off. app.stet claims that fish only change groups or grow through
// here.
import ../rules/fish { FishId, Place, ReefId }
import ./cascade { Cause }
import ./world { World }

// The group that she heads, if she's a female with nobody ahead of her.
spec fn group_led_by(world: World, id: FishId) -> ReefId? {
  one = try world.society.fish.get(id)
  if one.sex == :female and not world.society.has_senior(one) { one.group() } else { none }
}

// A female who has come to the head of a group owes it to `cause`, and one who was there already
// owes it to what she did before.
pub spec fn credits_heads(before: World, after: World, cause: Cause) -> Bool {
  every id, wrasse in after.wrasses {
    if group_led_by(after, id) is some(reef) {
      is_new = group_led_by(before, id) != reef
      wrasse.rose_by == (if is_new { cause } else { before.wrasses[id].rose_by })
    }
  }
}

pub fn relocate(edit world: World, id: FishId, place: Place, cause: Cause) {
  claim credits_heads(old world, world, cause)

  // She's the latest to have come where she is, unless she's a scout who never left her group.
  spec has_stayed =
    place.group() is not none and place.group() == old world.society.fish[id].group()
  claim every other, wrasse in world.wrasses {
    before = (old world.wrasses)[other]
    if other == id and not has_stayed {
      wrasse.cause == cause and every _, anyone in old world.wrasses { anyone.turn < wrasse.turn }
    } else {
      wrasse.cause == before.cause and wrasse.turn == before.turn
    }
  }

  was = world.society.fish[id]
  world.society.relocate(id, place)
  if place.group() is some(reef) and was.group() == reef { return }

  var last_turn = 0
  for other, edit wrasse in world.wrasses {
    last_turn = max(last_turn, wrasse.turn)
    if other == id or world.society.fish[other].is_behind(was) { wrasse.rose_by = cause }
  }

  world.wrasses[id].cause = cause
  world.wrasses[id].turn = last_turn + 1
}

// Two fish share a group because of whatever brought the one who came last.
pub fn cause_of_sharing(world: World, a: FishId, b: FishId) -> Cause {
  (first, second) = (world.wrasses[a], world.wrasses[b])
  if first.turn > second.turn { first.cause } else { second.cause }
}

// Outgrowing another fish is her own doing.
pub fn feed(edit world: World, id: FishId) {
  claim credits_heads(old world, world, :nature)

  hungry = world.society.fish[id]
  _ = world.society.feed(id)
  fed = world.society.fish[id]
  has_risen = world.society.fish.any(
    (_, other) => other.id != id and hungry.is_behind(other) and not fed.is_behind(other)
  )
  if has_risen { world.wrasses[id].rose_by = :nature }
}
