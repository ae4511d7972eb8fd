// What a story is still waiting for, and when it's over.
import ../rules/fish { Fish, FishId }
import ./credit { Cause }
import ./promises { keeps_endings, keeps_promises }
import ./world { World }

// Why something that goes back to the move may yet come of a fish.
pub type Reason = in_net | adrift | sent_to_look | yet_to_change | with_male | with_changing

pub data Wait { who: FishId, why: Reason }

// This is README's list. It's worded apart from `reason_for`, so that a slip there can't change it.
pub spec fn is_awaited(world: World, id: FishId, move: Size) -> Bool {
  one = world.society.fish.get(id) else return false
  wrasse = world.wrasses.get(id) else return false
  is_loose = one.group() is none
  is_scout = one.sex == :female and wrasse.errand is not :homing(_) | :departing(_)
  is_heir = one.sex == :female and not is_loose and not world.society.has_senior(one)
  is_intruder = one.sex != :female and any other_id, other in world.society.fish {
    other_id != id
      and other.sex != :female
      and other.group() == one.group()
      and world.wrasses.get(other_id) is some(resident)
      and resident.placing_order <= wrasse.placing_order
  }

  ((is_loose or is_intruder) and wrasse.placed_by.move() == move)
    or (is_scout and wrasse.urge?.cause.move() == move)
    or (is_heir and wrasse.rose_by.move() == move)
}

pub spec fn is_over(world: World, move: Size) -> Bool {
  move <= world.journal.moves
    and not world.journal.is_pressing(move)
    and every id: FishId { not is_awaited(world, id, move) }
}

// As the fish age by a tick, only a head begins to change, and her story was waiting for that. She
// has nobody to share her reef with, so no story starts waiting.
pub proof fn only_awaited_heads_change(before: World, after: World) {
  require identical(after, World { ..before, society: after.society })
  require every id: FishId { after.society.fish.has(id) == before.society.fish.has(id) }
  require every id, was in before.society.fish {
    one = after.society.fish[id]
    is_head = was.sex == :female and was.group() is not none and not before.society.has_senior(was)
    one.place == was.place
      and one.size == was.size
      and ((one.sex == :female) == (was.sex == :female) or is_head)
  }

  claim keeps_endings(before, after)
  claim every id, was in before.society.fish {
    if was.sex == :female
        and after.society.fish[id].sex != :female
        and before.wrasses.get(id)?.rose_by.move() is some(move) {
      is_awaited(before, id, move)
    }
  }

  prove every id, was in before.society.fish {
    not before.society.has_senior(was) or after.society.has_senior(after.society.fish[id])
  }

  prove every id, one in after.society.fish {
    every other_id, other in after.society.fish {
      if id != other_id
          and one.sex != :female
          and other.sex != :female
          and one.group() == other.group() {
        before.society.fish[id].sex != :female
      }
    }
  }

  prove every id: FishId, move: Size {
    not is_awaited(after, id, move) or is_awaited(before, id, move)
  }
}

pub fn waits(world: World, move: Size) -> List<Wait> {
  claim every id: FishId {
    is_awaited(world, id, move) == any wait in result { wait.who == id }
  }

  world.society.fish.values()
    .filter_map(one => reason_for(world, one, move).map(why => Wait { who: one.id, why }))
}

fn reason_for(world: World, one: Fish, move: Size) -> Reason? {
  claim if world.society.fish.get(one.id) == one {
    (result is not none) == is_awaited(world, one.id, move)
  }

  wrasse = world.wrasses[one.id]
  if wrasse.placed_by.move() == move {
    if one.group() is none {
      return if one.place == :netted { :in_net } else { :adrift }
    }

    if one.sex != :female and came_after(world, one, is_male: true) { return :with_male }
    if one.sex != :female and came_after(world, one, is_male: false) { return :with_changing }
  }

  if one.sex != :female { return none }
  if wrasse.rose_by.move() == move and world.society.is_head(one) { return :yet_to_change }

  // A head keeps her urge, and would act on it if a larger fish came. A scout who has been called
  // home drops hers as she gets there.
  if wrasse.urge?.cause.move() == move and wrasse.errand is not :homing(_) | :departing(_) {
    return :sent_to_look
  }

  none
}

// Whether his group already had a male, or a changing fish, when he joined it.
fn came_after(world: World, one: Fish, is_male: Bool) -> Bool {
  world.society.fish.any(
    (id, other) => id != one.id
      and other.group() == one.group()
      and other.sex != :female
      and (other.sex == :male) == is_male
      and world.wrasses[id].placing_order <= world.wrasses[one.id].placing_order
  )
}

// The tick when a listed move's story was over. It's none if that's still waiting.
pub fn end_of(world: World, move: Size) -> Int? {
  claim if world.journal.stories[move].ended_at is none {
    result == (if is_over(world, move) { some(world.now) } else { none })
  }

  if world.journal.stories[move].ended_at is some(tick) { return tick }
  if world.journal.is_pressing(move) { return none }
  if world.society.fish.any((_, one) => reason_for(world, one, move) is not none) { return none }
  world.now
}

// This comes just before the time moves on, so a story that the viewer ends during a pause has the
// right time too.
pub fn note_ends(edit world: World) {
  claim every move, told in world.journal.stories {
    noted = (old world.journal.stories)[move].ended_at
    told.ended_at == noted or (told.ended_at == world.now and is_over(old world, move))
  }

  claim keeps_promises(old world, world)

  for move in world.journal.stories.keys() {
    if end_of(world, move) is some(tick) { world.journal.end_story(move, tick) }
  }
}
