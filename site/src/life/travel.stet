// Journeys between reefs. A female visits a neighboring reef, meets the fish who live there, and
// then either stays or goes home. A fish with no group looks for one in much the same way.
import shading { Vec2 }
import ../rules/choice { Prospect }
import ../rules/fish { Fish, FishId, ReefId, ticks_per_second }
import ./body { cruise, dash, dawdle }
import ./journal { Known }
import ./meetings { meeting_distance }
import ./world { World }
import ./wrasse { Visit }

// A visitor makes up her mind after this many ticks, even if there are some she hasn't met.
const longest_visit = 9 * ticks_per_second
const shortest_visit = 2 * ticks_per_second

pub fn carry_on(edit world: World, id: FishId) {
  match copy world.wrasses[id].errand {
    :grazing => {}
    :visiting(visit) => look_round(edit world, id, visit)
    :homing(reef) => go_home(edit world, id, reef)
    :wandering(goal) => wander(edit world, id, goal)
  }
}

pub fn go_scouting(edit world: World, id: FishId, home: ReefId, reef: ReefId) {
  world.society.relocate(id, :scouting(home))
  world.wrasses[id].errand = :visiting(Visit { reef, fallback: known_to(world, id, home) })
}

// She can taste the coral, but only knows of the rivals that she has met.
pub fn known_to(world: World, id: FishId, reef: ReefId) -> Known {
  rivals = world.wrasses[id].rivals.count_at(reef)
  Known { reef, prospect: Prospect { richness: world.society.corals[reef].richness, rivals } }
}

// A visitor swims up to each of the residents in turn.
fn look_round(edit world: World, id: FishId, take visit: Visit) {
  (reef, at) = (world.lagoon.reefs[visit.reef], world.wrasses[id].body.at)
  if visit.ticks > 0 or reef.is_in_range(at) { visit.ticks += 1 }

  var strangers = List<Vec2>()
  for resident in world.present_at(visit.reef) {
    if visit.met.has(resident.id) { continue }
    body = world.wrasses[resident.id].body
    if body.is_near(at, meeting_distance) {
      visit.met.push(resident.id)
    } else {
      strangers.push(body.at)
    }
  }

  if visit.ticks >= (if strangers.is_empty() { shortest_visit } else { longest_visit }) {
    return decide(edit world, id, visit)
  }

  goal = strangers.min_by(place => (place - at).length()) else reef.middle()
  world.wrasses[id].body.aim(goal, if visit.ticks > 0 { dash } else { cruise })
  world.wrasses[id].errand = :visiting(visit)
}

fn decide(edit world: World, id: FishId, visit: Visit) {
  one = world.society.fish[id]
  if one.sex != :female { return claim_territory(edit world, one, visit.reef) }

  here = known_to(world, id, visit.reef)
  fallback = visit.fallback else {
    // She has no home to compare this reef with, so she goes on to see a second.
    reef = world.random_neighbor(visit.reef)
    world.wrasses[id].errand = :visiting(Visit { reef, fallback: here })
    return
  }

  if not world.wrasses[id].temper.would_move(fallback.prospect, here.prospect) {
    world.wrasses[id].errand = :homing(fallback.reef)
  } else if one.group() is none {
    world.wrasses[id].errand = :homing(here.reef)
  } else {
    world.settle(id, here.reef)
    world.record(:transferred(id, fallback, here))
  }
}

// A roving male moves in where there's no male, or a smaller one. He leaves a reef alone while one
// of its females is changing.
fn claim_territory(edit world: World, rover: Fish, reef: ReefId) {
  is_held = world.present_at(reef).any(one => one.sex is :changing(_) or one.outranks(rover))
  if is_held {
    send_wandering(edit world, rover.id)
  } else {
    world.wrasses[rover.id].errand = :homing(reef)
  }
}

fn go_home(edit world: World, id: FishId, reef: ReefId) {
  (one, home) = (world.society.fish[id], world.lagoon.reefs[reef])
  if not home.is_in_range(world.wrasses[id].body.at) {
    return world.wrasses[id].body.aim(
      home.middle(),
      if is_heir(world, one) { dash } else { cruise },
    )
  }

  world.settle(id, reef)
  if one.group() is none { world.record(:settled(id, reef)) }
}

fn is_heir(world: World, one: Fish) -> Bool {
  one.group() is some(reef) and world.society.queue(reef)[0].id == one.id
}

// A scout who has become the head of her group drops everything, and hurries back to it.
pub fn recall_heir(edit world: World, reef: ReefId) {
  if world.society.queue(reef).first() is some(head) and head.place is :scouting(_) {
    world.wrasses[head.id].errand = :homing(reef)
  }
}

pub fn send_wandering(edit world: World, id: FishId) {
  world.society.relocate(id, :adrift)
  world.wrasses[id].errand = :wandering(world.lagoon.random_place(edit world.luck))
}

fn wander(edit world: World, id: FishId, goal: Vec2) {
  edit wrasse = world.wrasses[id]
  wrasse.body.aim(goal, dawdle * 1.3)
  if wrasse.body.is_near(goal, 4) {
    wrasse.errand = :visiting(Visit { reef: world.lagoon.nearest_reef(goal).id })
  }
}
