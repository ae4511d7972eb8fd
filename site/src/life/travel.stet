// Journeys between reefs. A female visits a neighboring reef, meets the fish who live there, and
// then either stays or goes home. A fish with no group looks for one in much the same way.
import shading { Vec2, vec2 }
import ../rules/choice { Prospect }
import ../rules/fish { Fish, FishId, ReefId, ticks_per_second }
import ./body { cruise, dash, dawdle }
import ./cascade { Urge }
import ./credit { Cause }
import ./ending
import ./generations
import ./journal { Known, Places }
import ./lagoon { Reef }
import ./meetings { meeting_distance }
import ./net { has_only_moved }
import ./promises { keeps_promises, keeps_promises_but_for }
import ./world { World }
import ./wrasse { Visit }

// A visitor makes up her mind after this many ticks, even if there are some she hasn't met.
const longest_visit = 15 * ticks_per_second
const shortest_visit = 2 * ticks_per_second

pub fn carry_on(edit world: World, id: FishId) {
  claim keeps_promises(old world, world)

  match copy world.wrasses[id].errand {
    :grazing | :held => {}
    :visiting(visit) => look_round(edit world, id, visit)
    :homing(reef) => go_home(edit world, id, reef)
    :wandering(goal) => wander(edit world, id, goal)
    :spawning(peak) => generations.rush(edit world, id, peak)
    :departing(gone_at) => generations.slip_away(edit world, id, gone_at)
  }
}

// The head of a group has nothing to gain by leaving it.
pub fn would_scout(world: World, one: Fish) -> Bool {
  claim result == (one.sex == :female and world.society.has_senior(one))

  one.sex == :female and one.group() is not none and not world.society.is_head(one)
}

pub fn go_scouting(edit world: World, id: FishId, home: ReefId, reef: ReefId) {
  require world.society.fish[id].group() == home

  world.society.relocate(id, :scouting(home))
  world.wrasses[id].errand = :visiting(Visit { reef, fallback: known_to(world, id, home) })
}

// She can taste the coral, but only knows of the rivals that she has met.
pub fn known_to(world: World, id: FishId, reef: ReefId) -> Known {
  claim result.reef == reef and result.prospect.richness == world.society.corals[reef].richness
  claim result.prospect.rivals
    == world.society.members(reef).count(member => world.wrasses[id].rivals.has(member.id))

  rivals = world.wrasses[id].rivals.count_in(world.society.members(reef))
  Known { reef, prospect: Prospect { richness: world.society.corals[reef].richness, rivals } }
}

// A visitor swims up to each of the residents in turn.
fn look_round(edit world: World, id: FishId, take visit: Visit) {
  proved require world.wrasses[id].errand is :visiting(_)
  claim keeps_promises(old world, world)

  (reef, at) = (world.lagoon.reefs[visit.reef], world.wrasses[id].body.at)
  if visit.ticks > 0 or reef.is_in_range(at) { visit.ticks += 1 }

  var strangers = List<Vec2>()
  for resident in world.present_at(visit.reef) {
    if visit.met.has(resident.id) { continue }
    body = world.wrasses[resident.id].body
    if body.is_near(at, meeting_distance) {
      visit.met.push(resident.id)
    } else {
      strangers.push(body.at)
    }
  }

  is_done = strangers.is_empty() and not has_rival_away(world, id, visit.reef)
  if visit.ticks >= (if is_done { shortest_visit } else { longest_visit }) {
    return decide(edit world, id, visit)
  }

  goal = strangers.min_by(place => (place - at).length()) else loitering_spot(reef, visit.ticks)
  world.wrasses[id].body.aim(
    goal,
    if visit.ticks > 0 and not strangers.is_empty() { dash } else { cruise },
  )
  world.wrasses[id].errand = :visiting(visit)
}

fn loitering_spot(reef: Reef, ticks: Int) -> Vec2 {
  reef.middle() + vec2((F32(ticks) * 0.08).sin() * reef.radius(), 0)
}

// A queue looks short while some of it is out scouting, so she waits for them to come back. Two
// fish never wait for each other, since only one of them outranks the other.
pub fn has_rival_away(world: World, id: FishId, reef: ReefId) -> Bool {
  world.society.members(reef).any(
    member => member.place is :scouting(_)
      and member.outranks(world.society.fish[id])
      and not world.wrasses[id].rivals.has(member.id)
  )
}

// She's on her way to live at this reef, or has just settled there.
spec fn has_chosen(world: World, id: FishId, reef: ReefId) -> Bool {
  errand = world.wrasses.get(id)?.errand
  errand == :homing(reef)
    or (errand == :grazing and world.society.fish.get(id)?.place == :home(reef))
}

fn decide(edit world: World, id: FishId, visit: Visit) {
  proved require world.wrasses[id].errand is :visiting(_)

  // A female who has seen two reefs goes to the one that she prefers, whether or not she has a
  // group.
  claim if old world.society.fish[id].sex == :female and visit.fallback is some(first) {
    second = known_to(old world, id, visit.reef)
    prefers_second = old world.wrasses[id].temper.would_move(first.prospect, second.prospect)
    has_chosen(world, id, if prefers_second { visit.reef } else { first.reef })
  }

  claim keeps_promises(old world, world)

  one = world.society.fish[id]
  if one.sex != :female { return claim_territory(edit world, one, visit.reef) }

  here = known_to(world, id, visit.reef)
  fallback = visit.fallback else {
    // She has no home to compare this reef with, so she goes on to see a second.
    reef = world.random_neighbor(visit.reef)
    world.wrasses[id].errand = :visiting(Visit { reef, fallback: here })
    return
  }

  is_better = world.wrasses[id].temper.would_move(fallback.prospect, here.prospect)
  if one.group() is none {
    world.wrasses[id].errand = :homing(if is_better { here.reef } else { fallback.reef })
  } else {
    end_scouting(edit world, id, fallback, here, is_better)
  }
}

fn end_scouting(edit world: World, id: FishId, home: Known, here: Known, moves: Bool) {
  proved require world.wrasses[id].errand is :visiting(_) and world.society.fish[id].sex == :female
  claim has_chosen(world, id, if moves { here.reef } else { home.reef })
  claim keeps_promises(old world, world)

  // The story that sent her has been waiting for her.
  prove if world.wrasses[id].urge?.cause.move() is some(move) { not ending.is_over(world, move) }

  urge = world.wrasses[id].urge.take()
  prove keeps_promises(old world, world)
  var cause = urge?.cause else :nature
  if moves {
    places = Places { from: place_at(world, id, home.reef), to: place_at(world, id, here.reef) }
    cause = world.record(:transferred(id, home, here, places), cause)
    world.settle(id, here.reef, cause)
    prove keeps_promises_but_for(old world, world, cause)
  } else {
    world.journal.count_stay(cause)
    world.wrasses[id].errand = :homing(home.reef)
    prove keeps_promises_but_for(old world, world, cause)
  }

  prove has_chosen(world, id, if moves { here.reef } else { home.reef })
  prove if cause.move() is some(move) { not ending.is_over(old world, move) }
  if urge is some(prompt) {
    cascade.pass_on(edit world, id, home.reef, Urge { ..prompt, cause }, moves)
  }
}

// Her place in this reef's queue, or the one that she'd have there, whoever she has met.
fn place_at(world: World, id: FishId, reef: ReefId) -> Size {
  world.society.count_ahead(world.society.fish[id], reef) + 1
}

// A roving male moves in where there's no male, or a smaller one. He leaves a reef alone while one
// of its females is changing.
fn claim_territory(edit world: World, rover: Fish, reef: ReefId) {
  is_held = world.present_at(reef).any(one => one.sex is :changing(_) or one.outranks(rover))
  if is_held { rove(edit world, rover.id) } else { world.wrasses[rover.id].errand = :homing(reef) }
}

fn go_home(edit world: World, id: FishId, reef: ReefId) {
  proved require world.wrasses[id].errand is :homing(_)
  claim keeps_promises(old world, world)

  (one, home) = (world.society.fish[id], world.lagoon.reefs[reef])
  if not home.is_in_range(world.wrasses[id].body.at) {
    return world.wrasses[id].body.aim(
      home.middle(),
      if world.society.is_head(one) { dash } else { cruise },
    )
  }

  // A scout never left her group, so nothing comes of her return.
  if one.group() is not none { return world.settle(id, reef, :nature) }

  settling = world.record(:settled(id, reef), world.wrasses[id].placed_by)
  world.settle(id, reef, settling)
  cascade.stir(edit world, reef, settling)
}

// A scout who has become the head of her group drops everything, and hurries back to it.
pub fn recall_heir(edit world: World, reef: ReefId) {
  claim keeps_promises(old world, world)

  if world.society.queue(reef).first() is some(head) and head.place is :scouting(_) {
    world.wrasses[head.id].errand = :homing(reef)
  }
}

// A male who has lost his reef goes off to look for another.
pub fn send_wandering(edit world: World, id: FishId, cause: Cause) {
  proved require world.society.fish[id].sex != :female and world.society.fish[id].place is :home(_)
  claim has_only_moved(old world.society, world.society, id, :adrift)
  claim keeps_promises_but_for(old world, world, cause)

  credit.relocate(edit world, id, :adrift, cause)
  rove(edit world, id)
}

fn rove(edit world: World, id: FishId) {
  world.wrasses[id].errand = :wandering(world.lagoon.random_place(edit world.luck))
}

fn wander(edit world: World, id: FishId, goal: Vec2) {
  edit wrasse = world.wrasses[id]
  wrasse.body.aim(goal, dawdle * 1.3)
  if wrasse.body.is_near(goal, 4) {
    wrasse.errand = :visiting(Visit { reef: world.lagoon.nearest_reef(goal).id })
  }
}
