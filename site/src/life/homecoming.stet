// Putting a fish back where she was netted. It's a second thought about that move, and not a new
// one.
import ../rules/fish { FishId, ReefId }
import ./cascade
import ./credit
import ./ending
import ./world { World }

// Whether she can be put back, or else why not.
pub type Verdict =
  | ready(ReefId)
  | had_no_group
  | done_once
  | slipping_away
  | gone
  | in_net
  | there_already(ReefId)
  | story_over

pub data Offer { who: FishId, verdict: Verdict }

// It's none unless this is a listed netting, whose fish has been let go.
pub fn offer_of(world: World, move: Size) -> Offer? {
  :let_go(who, from, _) = try world.journal.stories.get(move)?.deed else return none
  Offer { who, verdict: verdict_on(world, move, who, from) }
}

fn verdict_on(world: World, move: Size, who: FishId, from: ReefId?) -> Verdict {
  reef = from else return :had_no_group
  if world.journal.stories[move].has_put_back() { return :done_once }
  one = world.society.fish.get(who) else return :gone
  if world.wrasses[who].errand is :departing(_) { return :slipping_away }
  if world.net.held == who { return :in_net }
  if one.group() == reef { return :there_already(reef) }

  // Putting her back is a step, and a story that's over never gains one.
  if ending.end_of(world, move) is not none { return :story_over }
  :ready(reef)
}

// It does nothing if she can't be put back. It leaves the net alone, which may have another fish.
pub fn put_back(edit world: World, move: Size) {
  Offer { who, verdict } = offer_of(world, move) else return
  :ready(reef) = verdict else return
  step = world.record(:put_back(who, reef), world.journal.recall_move(move))

  // As in a drag, the reef that she leaves is stirred before she has joined the other.
  left = world.society.fish[who].group()
  credit.relocate(edit world, who, :adrift, step)
  if left is some(other) { cascade.stir(edit world, other, step) }

  middle = world.lagoon.reefs[reef].middle()
  edit body = world.wrasses[who].body
  (body.at, body.goal) = (middle, middle)
  world.settle(who, reef, step)
  cascade.stir(edit world, reef, step)
}
