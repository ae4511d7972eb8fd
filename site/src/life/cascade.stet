// How one change leads to the next. When a reef gains or loses a fish, or its coral changes, those
// who stand to gain grow restless. That only sends them to look. Whether they move still
// depends on whom they meet, and each one who does move stirs another reef.
import ../rules/choice { Prospect }
import ../rules/fish { Fish, FishId, ReefId, ticks_per_second }
import ./credit { Cause, keeps_credits }
import ./promises { keeps_promises_but_for }
import ./travel
import ./world { World }

// Nature's own chains of scouts are cut short, or the lagoon would never be calm enough for the
// viewer's to stand out.
table most_links(cause: Cause) -> Int {
  :nature    => 2
  :viewer(_) => 16
}

// A wish to see `reef`, because of something that happened at `stirred`. `link` counts how many
// scouts have gone before her in the chain.
pub data Urge { reef: ReefId, stirred: ReefId, cause: Cause, link: Int }

const rest = 40 * ticks_per_second

data Candidate { id: FishId, size: Size, reef: ReefId, appeal: Int }

// A chain would end with a fish who won't set out, so only these are stirred.
spec fn is_free_to_go(world: World, id: FishId) -> Bool {
  world.society.fish.get(id) is some(one)
    and one.sex == :female
    and one.place is :home(_)
    and world.society.has_senior(one)
}

// The largest who would gain goes to look, since she'd only push out any smaller one who had got
// there first.
pub fn stir(edit world: World, reef: ReefId, cause: Cause, link: Int = 0) {
  claim identical(world.society, old world.society)
  claim every id, wrasse in world.wrasses {
    wrasse.urge == (old world.wrasses)[id].urge or is_free_to_go(old world, id)
  }

  claim keeps_credits(old world, world) and identical(world.journal, old world.journal)
  claim keeps_promises_but_for(old world, world, cause)

  if link == most_links(cause) { return }
  if cause is :viewer(_) { world.lagoon.reefs[reef].disturbed_at = world.now }

  var found = List<Candidate>()
  for neighbor in world.lagoon.neighbors(reef) {
    invariant every one in found { is_free_to_go(old world, one.id) }

    found.append(candidates(world, reef, neighbor))
    found.append(candidates(world, neighbor, reef))
  }

  keenest = found.max_by(one => (one.size, one.appeal)) else return
  edit wrasse = world.wrasses[keenest.id]
  wrasse.urge = Urge { reef: keenest.reef, stirred: reef, cause, link }
  wrasse.next_trip_at = world.now + ticks_per_second
}

// A scout has made up her mind. If she moved, the stir passes to the reef at the other end of her
// journey. If she didn't, it passes to the next fish.
pub fn pass_on(edit world: World, id: FishId, home: ReefId, urge: Urge, has_moved: Bool) {
  claim keeps_promises_but_for(old world, world, urge.cause)

  world.wrasses[id].rests_until = world.now + rest
  other_end = if urge.stirred == home { urge.reef } else { home }
  stir(
    edit world,
    if has_moved { other_end } else { urge.stirred },
    urge.cause,
    link: urge.link + 1,
  )
}

// The females of one reef who would do better at another. A fish who has just been to look is left
// in peace, or else crowds would slosh back and forth for minutes.
fn candidates(world: World, from: ReefId, to: ReefId) -> List<Candidate> {
  claim every one in result { is_free_to_go(world, one.id) }

  var found = List<Candidate>()
  for one in world.present_at(from) {
    wrasse = world.wrasses[one.id]
    if wrasse.urge is not none or world.now < wrasse.rests_until { continue }
    if not travel.would_scout(world, one) { continue }

    (here, there) = (true_prospect(world, one, from), true_prospect(world, one, to))
    if wrasse.temper.would_move(here, there) {
      appeal = wrasse.temper.appeal(there)
      found.push(Candidate { id: one.id, size: one.size, reef: to, appeal })
    }
  }

  found
}

fn true_prospect(world: World, one: Fish, reef: ReefId) -> Prospect {
  Prospect {
    richness: world.society.corals[reef].richness,
    rivals: world.society.count_ahead(one, reef),
  }
}
