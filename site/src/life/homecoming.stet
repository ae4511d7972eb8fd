// Putting a fish back where she was netted. It's a second thought about that move, and not a new
// one.
import ../rules/fish { FishId, ReefId }
import ./cascade
import ./credit { Cause, credits_heads }
import ./ending
import ./journal { keeps_tally }
import ./net { has_only_moved }
import ./promises { keeps_promises, keeps_promises_but_for }
import ./story { Step }
import ./world { World }

// Whether she can be put back, or else why not.
pub type Verdict =
  | ready(ReefId)
  | had_no_group
  | done_once
  | slipping_away
  | gone
  | in_net
  | there_already(ReefId)
  | story_over

pub data Offer { who: FishId, verdict: Verdict }

// This is README's list. It's worded apart from `verdict_on`, so that a slip there can't change it.
spec fn may_put_back(world: World, move: Size, who: FishId, reef: ReefId) -> Bool {
  told = world.journal.stories.get(move) else return false
  one = world.society.fish.get(who) else return false
  told.deed is :let_go(_, _, _)
    and told.deed.took(who, reef)
    and not any step in told.steps { step.news is :put_back(_, _) }
    and world.wrasses.get(who)?.errand is not some(:departing(_))
    and world.net.held != who
    and one.group() != reef
    and told.ended_at is none
    and not ending.is_over(world, move)
}

// It's none unless this is a listed netting, whose fish has been let go.
pub fn offer_of(world: World, move: Size) -> Offer? {
  claim every who: FishId, reef: ReefId {
    (result == Offer { who, verdict: :ready(reef) }) == may_put_back(world, move, who, reef)
  }

  :let_go(who, from, _) = try world.journal.stories.get(move)?.deed else return none
  Offer { who, verdict: verdict_on(world, move, who, from) }
}

fn verdict_on(world: World, move: Size, who: FishId, from: ReefId?) -> Verdict {
  reef = from else return :had_no_group
  if world.journal.stories[move].has_put_back() { return :done_once }
  one = world.society.fish.get(who) else return :gone
  if world.wrasses[who].errand is :departing(_) { return :slipping_away }
  if world.net.held == who { return :in_net }
  if one.group() == reef { return :there_already(reef) }

  // Putting her back is a step, and a story that's over never gains one.
  if ending.end_of(world, move) is not none { return :story_over }
  :ready(reef)
}

// It does nothing if she can't be put back. It leaves the net alone, which may have another fish.
pub fn put_back(edit world: World, move: Size) {
  claim world.society.population() == old world.society.population()
  claim keeps_tally(old world.journal, world.journal)

  // She's at home in her old group, and nobody else has moved.
  spec offered = offer_of(old world, move)
  claim if offered is some(offer) and offer.verdict is :ready(reef) {
    has_only_moved(old world.society, world.society, offer.who, :home(reef))
  } else {
    identical(world, old world)
  }

  // That's one more step of this story, which comes after the move.
  claim if offered is some(offer) and offer.verdict is :ready(reef) {
    step = Step { at: old world.now, who: offer.who, news: :put_back(offer.who, reef), after: 0 }
    world.journal.stories[move].steps == (old world.journal.stories)[move].steps + [step]
  }

  // She owes her place to that step, and so does any female who has come to head her group.
  claim if offered is some(offer) and offer.verdict is :ready(_) {
    cause = world.wrasses[offer.who].placed_by
    cause is :viewer(origin)
      and origin.move == move
      and origin.step == world.journal.stories[move].steps.size
      and credits_heads(old world, world, cause)
  }

  claim keeps_promises(old world, world)

  Offer { who, verdict } = offer_of(world, move) else return
  :ready(reef) = verdict else return
  step = world.record(:put_back(who, reef), world.journal.recall_move(move))
  spec before = world
  take_away(edit world, who, step)
  spec between = world
  let_go(edit world, who, reef, step)
  proof credit.credits_journey(before, between, world, who, reef, step)
}

// She's neither in the net nor slipping away.
spec fn is_free(world: World, id: FishId) -> Bool {
  world.society.fish.has(id)
    and world.net.held != id
    and world.wrasses.get(id)?.errand is not some(:departing(_))
}

// As in a drag, the reef that she leaves is stirred before she has joined the other.
fn take_away(edit world: World, id: FishId, cause: Cause) {
  proved require is_free(world, id)
  claim has_only_moved(old world.society, world.society, id, :adrift) and is_free(world, id)
  claim credits_heads(old world, world, cause)
  claim identical(world.journal, old world.journal)
  claim keeps_promises_but_for(old world, world, cause)

  left = world.society.fish[id].group()
  credit.relocate(edit world, id, :adrift, cause)
  if left is some(reef) { cascade.stir(edit world, reef, cause) }
}

fn let_go(edit world: World, id: FishId, reef: ReefId, cause: Cause) {
  proved require is_free(world, id) and world.society.fish[id].group() is none
  claim has_only_moved(old world.society, world.society, id, :home(reef))
  claim credits_heads(old world, world, cause) and world.wrasses[id].placed_by == cause
  claim identical(world.journal, old world.journal)
  claim keeps_promises_but_for(old world, world, cause)

  middle = world.lagoon.reefs[reef].middle()
  edit body = world.wrasses[id].body
  (body.at, body.goal) = (middle, middle)
  world.settle(id, reef, cause)
  cascade.stir(edit world, reef, cause)
}
