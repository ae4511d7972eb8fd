// Fills a new lagoon with fish. They all arrive as females, and get their males by the usual rules.
import ../rules/choice { Prospect, Temper }
import ../rules/fish { FishId, ReefId }
import ./generations { lifespan }
import ./meetings
import ./world { World }

const founders = 46

// This reef has just lost its male, so that there's a change to watch from the start.
const widowed_reef = 1

pub fn populate(edit world: World) {
  // The largest come first, so each has already met all of her rivals when she chooses.
  for k in 0..founders {
    temper = Temper.all[k % Temper.all.size]
    reef = if k < world.lagoon.reefs.size { k } else { best_reef(world, temper) }
    size = 400 + (founders - k) * 320 + world.luck.below(300)
    id = world.add_fish(size, world.lagoon.reefs[reef].random_spot(edit world.luck), temper)
    world.settle(id, reef, :nature)
    give_a_past(edit world, id, lifespan * (founders - k) / (founders + 4))
  }

  mingle(edit world, fish.long_enough + fish.change_ticks)
  world.remove_fish(world.society.queue(widowed_reef)[0].id)
  mingle(edit world, fish.long_enough + fish.change_ticks * 2 / 5)
}

// The larger a founder is, the older she is, and each is at her own point between scouting trips.
fn give_a_past(edit world: World, id: FishId, age: Int) {
  edit wrasse = world.wrasses[id]
  wrasse.born_at = -age
  wrasse.departs_at = lifespan - age + world.luck.below(lifespan / 10)
  wrasse.next_trip_at = world.luck.below(150 * fish.ticks_per_second)
}

fn best_reef(world: World, temper: Temper) -> ReefId {
  best = world.lagoon.reefs.max_by(reef => temper.appeal(Prospect {
    richness: world.society.corals[reef.id].richness,
    rivals: world.society.members(reef.id).size,
  }))

  best?.id else panic("the lagoon has no reefs")
}

// Lets time pass with nobody swimming, while the members of each group meet every few seconds.
fn mingle(edit world: World, ticks: Int) {
  for left in reverse 0..ticks {
    world.society.tick()
    if left % (fish.long_enough / 2) != 0 { continue }
    for reef in 0..world.lagoon.reefs.size {
      ids: List<FishId> = world.society.members(reef).map(one => one.id)
      for i, a in ids {
        for b in ids[..i] { meetings.introduce(edit world, a, b) }
      }
    }
  }
}
