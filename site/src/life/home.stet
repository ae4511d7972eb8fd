// Life on a reef. Everyone grazes, and the head of the group makes the rounds of the others.
import ../rules/fish { Fish, FishId, ReefId }
import ./body { dash, dawdle }
import ./credit
import ./lagoon { Reef }
import ./meetings { keeps_heads }
import ./promises { keeps_promises }
import ./travel
import ./world { World }

// The head goes to see anyone who hasn't been put in her place for this many ticks.
const overdue = fish.long_enough * 2 / 5

// In a large group he may not get round in time, so after this many she goes to find him.
const long_overdue = fish.long_enough * 3 / 5

pub fn live_on(edit world: World, reef: Reef) {
  claim keeps_promises(old world, world)

  travel.recall_heir(edit world, reef.id)
  present = world.present_at(reef.id)
  for place, one in present {
    invariant keeps_promises(old world, world)

    if world.wrasses[one.id].errand != :grazing { continue }
    if place == 0 and most_overdue(present[1..]) is some(junior) {
      swim_up_to(edit world, one.id, junior)
    } else if place > 0 and one.unchallenged > long_overdue {
      swim_up_to(edit world, one.id, present[0].id)
    } else if is_ready_to_scout(world, one, reef.id) {
      set_out(edit world, one.id, reef.id, present[..place])
    } else {
      graze(edit world, one.id, reef)
    }
  }
}

fn is_ready_to_scout(world: World, one: Fish, reef: ReefId) -> Bool {
  world.now >= world.wrasses[one.id].next_trip_at
    and travel.would_scout(world, one)
    and not travel.has_rival_away(world, one.id, reef)
}

// Before she goes, she sizes up any of her seniors whom she hasn't met lately.
fn set_out(edit world: World, id: FishId, home: ReefId, seniors: [Fish]) {
  proved require world.wrasses[id].errand == :grazing
  claim keeps_promises(old world, world)

  if seniors.first_where(senior => not world.wrasses[id].rivals.has(senior.id)) is some(senior) {
    return swim_up_to(edit world, id, senior.id)
  }

  target = world.wrasses[id].urge?.reef else world.random_neighbor(home)
  travel.go_scouting(edit world, id, home, target)

  // A scout keeps her place in her queue, so no story starts waiting.
  prove keeps_heads(old world.society, world.society)
}

fn most_overdue(juniors: [Fish]) -> FishId? {
  juniors.filter(one => one.unchallenged > overdue).max_by(one => one.unchallenged)?.id
}

fn swim_up_to(edit world: World, id: FishId, other: FishId) {
  goal = world.wrasses[other].body.at

  // A fish who is changing takes her time, and shows herself off.
  is_changing = world.society.fish[id].sex is :changing(_)
  world.wrasses[id].body.aim(goal, if is_changing { dawdle } else { dash })
}

fn graze(edit world: World, id: FishId, reef: Reef) {
  claim keeps_promises(old world, world)

  var morsel = world.wrasses[id].morsel
  if world.wrasses[id].body.is_near(morsel, 2.5) {
    credit.feed(edit world, id)

    // Half of them circle each way, so they keep running into each other.
    morsel = reef.spot_after(morsel, if id % 2 == 0 { 1 } else { -1 }, edit world.luck)
    world.wrasses[id].morsel = morsel
  }

  world.wrasses[id].body.aim(morsel, dawdle)
}
