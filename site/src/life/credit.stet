// Causes, and what each fish's place in life goes back to. That's noted as it comes about, because
// the change or the eviction that follows may be minutes off. Fish only change groups or grow
// through here.
import ../rules/fish { Fish, FishId, Place, ReefId }
import ./journal { Origin }
import ./net { has_only_moved }
import ./promises { keeps_endings_but_for, keeps_promises }
import ./world { World }
import ./wrasse { Wrasse }

// What something goes back to, which is one of the viewer's moves or none.
pub type Cause = nature | viewer(Origin)

pub fn Cause.move(self) -> Size? {
  if self is :viewer(origin) { origin.move } else { none }
}

// The group that she heads, if she's a female with nobody ahead of her.
spec fn group_led_by(world: World, id: FishId) -> ReefId? {
  one = try world.society.fish.get(id)
  if one.sex == :female and not world.society.has_senior(one) { one.group() } else { none }
}

// A female who has come to the head of a group owes it to `cause`, and one who was there already
// keeps the cause that she had.
pub spec fn credits_heads(before: World, after: World, cause: Cause) -> Bool {
  every id, wrasse in after.wrasses {
    if group_led_by(after, id) is some(reef) {
      is_new = group_led_by(before, id) != reef
      wrasse.rose_by == (if is_new { cause } else { before.wrasses[id].rose_by })
    }
  }
}

// A fish's leaving unseats no other head, so her leaving and her joining another group can be
// credited as one.
pub proof fn credits_journey(
  before: World,
  between: World,
  after: World,
  id: FishId,
  reef: ReefId,
  cause: Cause,
) {
  require has_only_moved(before.society, between.society, id, :adrift)
  require has_only_moved(between.society, after.society, id, :home(reef))
  require before.society.fish[id].group() != reef
  require every other, _ in after.wrasses {
    before.wrasses.has(other) and between.wrasses.has(other)
  }

  require every other, _ in between.wrasses { before.wrasses.has(other) }
  require credits_heads(before, between, cause) and credits_heads(between, after, cause)
  claim credits_heads(before, after, cause)
}

// Each fish's place goes back to what it did before.
pub spec fn keeps_credits(before: World, after: World) -> Bool {
  every id, wrasse in after.wrasses {
    before.wrasses.get(id) is some(was)
      and wrasse.placed_by == was.placed_by
      and wrasse.rose_by == was.rose_by
  }
}

// Nothing is different but the society, and what each fish's place goes back to.
spec fn only_credits(before: World, after: World) -> Bool {
  identical(after, World { ..before, society: after.society, wrasses: after.wrasses })
    and every id: FishId {
      after.wrasses.has(id) == before.wrasses.has(id)
        and identical(after.wrasses.get(id)?.errand, before.wrasses.get(id)?.errand)
    }
}

pub fn relocate(edit world: World, id: FishId, place: Place, cause: Cause) {
  claim only_credits(old world, world)
    and has_only_moved(old world.society, world.society, id, place)
  claim credits_heads(old world, world, cause)

  // She's the latest to have come where she is, unless she's a scout who never left her group.
  spec has_stayed =
    place.group() is not none and place.group() == old world.society.fish[id].group()
  claim every other, wrasse in world.wrasses {
    before = (old world.wrasses)[other]
    if other == id and not has_stayed {
      wrasse.placed_by == cause
        and every _, anyone in old world.wrasses { anyone.placing_order < wrasse.placing_order }
    } else {
      wrasse.placed_by == before.placed_by and wrasse.placing_order == before.placing_order
    }
  }

  // It moves any fish, even one who is in the net, so the other two promises are up to its caller.
  claim keeps_endings_but_for(old world, world, cause)

  was = world.society.fish[id]
  world.society.relocate(id, place)
  if place.group() is some(reef) and was.group() == reef { return }

  order = next_in_order(world)
  move_up_behind(edit world, was, cause)
  edit wrasse = world.wrasses[id]
  (wrasse.placed_by, wrasse.placing_order, wrasse.rose_by) = (cause, order, cause)
}

fn next_in_order(world: World) -> Int {
  claim every _, wrasse in world.wrasses { wrasse.placing_order < result }

  (world.wrasses.map((_, wrasse) => wrasse.placing_order).max() else 0) + 1
}

fn move_up_behind(edit world: World, gone: Fish, cause: Cause) {
  claim only_credits(old world, world) and identical(world.society, old world.society)
  claim every id, was in old world.wrasses {
    rose_by = if world.society.fish[id].is_behind(gone) { cause } else { was.rose_by }
    identical(world.wrasses[id], Wrasse { ..was, rose_by })
  }

  for id, edit wrasse in world.wrasses {
    if world.society.fish[id].is_behind(gone) { wrasse.rose_by = cause }
  }
}

// Two fish share a group because of whatever brought the one who came last.
pub fn cause_of_sharing(world: World, a: FishId, b: FishId) -> Cause {
  (first, second) = (world.wrasses[a], world.wrasses[b])
  if first.placing_order > second.placing_order { first.placed_by } else { second.placed_by }
}

// Outgrowing another fish is her own doing.
pub fn feed(edit world: World, id: FishId) {
  claim credits_heads(old world, world, :nature)
  claim keeps_promises(old world, world)

  hungry = world.society.fish[id]
  _ = world.society.feed(id)
  fed = world.society.fish[id]
  has_risen = world.society.fish.any(
    (_, other) => other.id != id and hungry.is_behind(other) and not fed.is_behind(other)
  )
  if has_risen { world.wrasses[id].rose_by = :nature }
}
