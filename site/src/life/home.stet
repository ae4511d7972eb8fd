// Life on a reef. Everyone grazes, and the head of the group makes the rounds of the others.
import ../rules/fish { Fish, FishId }
import ./body { dash, dawdle }
import ./lagoon { Reef }
import ./world { World }

// The head goes to see anyone who hasn't been put in her place for this many ticks.
const overdue = fish.long_enough * 2 / 5

pub fn live_on(edit world: World, reef: Reef) {
  present = world.present_at(reef.id)
  for place, one in present {
    if place == 0 and most_overdue(present[1..]) is some(junior) {
      goal = world.wrasses[junior].body.at
      world.wrasses[one.id].body.aim(goal, dash)
    } else {
      graze(edit world, one.id, reef)
    }
  }
}

fn most_overdue(juniors: [Fish]) -> FishId? {
  juniors.filter(one => one.unchallenged > overdue).max_by(one => one.unchallenged)?.id
}

fn graze(edit world: World, id: FishId, reef: Reef) {
  edit wrasse = world.wrasses[id]
  if wrasse.body.is_near(wrasse.morsel, 2.5) {
    _ = world.society.feed(id)

    // Half of them circle each way, so they keep running into each other.
    wrasse.morsel =
      reef.spot_after(wrasse.morsel, if id % 2 == 0 { 1 } else { -1 }, edit world.luck)
  }

  wrasse.body.aim(wrasse.morsel, dawdle)
}
