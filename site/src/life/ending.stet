// What a story is still waiting for, and when it's over.
import ../rules/fish { Fish, FishId }
import ./world { World }

// Why something that goes back to the move may yet come of a fish.
pub type Reason = in_net | adrift | sent_to_look | yet_to_change | with_male | with_changing

pub data Wait { who: FishId, why: Reason }

pub fn waits(world: World, move: Size) -> List<Wait> {
  world.society.fish.values()
    .filter_map(one => reason_for(world, one, move).map(why => Wait { who: one.id, why }))
}

fn reason_for(world: World, one: Fish, move: Size) -> Reason? {
  wrasse = world.wrasses[one.id]
  if wrasse.cause.move() == move {
    if one.group() is none {
      return if one.place == :netted { :in_net } else { :adrift }
    }

    if one.sex != :female and came_after(world, one, is_male: true) { return :with_male }
    if one.sex != :female and came_after(world, one, is_male: false) { return :with_changing }
  }

  if one.sex != :female or one.group() is none { return none }
  if wrasse.rose_by.move() == move
      and not world.society.fish.any((_, other) => one.is_behind(other)) {
    return :yet_to_change
  }

  // A head keeps her urge, and would act on it if a larger fish came. A scout who has been called
  // home drops hers as she gets there.
  if wrasse.urge?.cause.move() == move and wrasse.errand is not :homing(_) { return :sent_to_look }
  none
}

// Whether his group already had a male, or a changing fish, when he joined it.
fn came_after(world: World, one: Fish, is_male: Bool) -> Bool {
  world.society.fish.any(
    (id, other) => id != one.id
      and other.group() == one.group()
      and other.sex != :female
      and (other.sex == :male) == is_male
      and world.wrasses[id].turn <= world.wrasses[one.id].turn
  )
}

// The tick when a listed move's story was over. It's none if that's still waiting.
pub fn end_of(world: World, move: Size) -> Int? {
  if world.journal.stories[move].ended_at is some(tick) { return tick }
  if world.journal.is_pressing(move) or not waits(world, move).is_empty() {
    none
  } else {
    world.now
  }
}

// This comes just before the time moves on, so a story that the viewer ends during a pause has the
// right time too.
pub fn note_ends(edit world: World) {
  for move in world.journal.stories.keys() {
    if end_of(world, move) is some(tick) { world.journal.end_story(move, tick) }
  }
}
