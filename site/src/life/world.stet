// The whole living lagoon. It knows nothing of the page or the GPU. Bodies move at every step, and
// the rules and the fishes' minds move on at each tick, which is ten times a second.
import random { Rng }
import shading { Vec2 }
import ../rules/choice { Temper }
import ../rules/coral { Richness }
import ../rules/fish { Fish, FishId, ReefId }
import ../rules/society { Society }
import ./founding
import ./home
import ./lagoon { Lagoon, Reef }
import ./meetings
import ./wrasse { Wrasse }

// `wrasses` has the same ids as the society's fish. `time` is in seconds, and `now` is in ticks.
pub data World {
  lagoon: Lagoon,
  luck: Rng,
  society: Society = Society(),
  wrasses: Map<FishId, Wrasse> = Map(),
  time: F64 = 0.0,
  now: Int = 0,
}

pub fn World.new(seed: Int = 1, is_tall: Bool = false) -> World {
  var world = World { lagoon: Lagoon.new(is_tall), luck: random.new(seed) }
  for plot in lagoon.first_plots { world.add_reef(world.lagoon.place_of(plot), plot.richness) }
  founding.populate(edit world)
  world
}

pub fn World.step(edit self, seconds: F32) {
  @time += seconds
  while F64(@now) < @time * F64(fish.ticks_per_second) { @tick() }
  for _, edit wrasse in @wrasses { wrasse.body.swim(seconds) }
}

fn World.tick(edit self) {
  @now += 1
  meetings.hold(edit self)
  @society.tick()
  for reef in copy @lagoon.reefs { home.live_on(edit self, reef) }
}

fn World.add_reef(edit self, at: Vec2, richness: Richness) {
  id = @society.found_reef(richness)
  @lagoon.reefs.push(Reef { id, at, lushness: F32(richness) })
}

pub fn World.add_fish(edit self, size: Size, at: Vec2, temper: Temper) -> FishId {
  id = @society.arrive(size)
  @wrasses[id] = Wrasse.new(at, temper)
  id
}

pub fn World.remove_fish(edit self, id: FishId) {
  @society.depart(id)
  @wrasses.swap_remove(id)
}

// She takes up life at this reef, as a member of its group.
pub fn World.settle(edit self, id: FishId, reef: ReefId) {
  @society.relocate(id, :home(reef))
  @wrasses[id].morsel = @lagoon.reefs[reef].random_spot(edit @luck)
}

// The members of a group who are at home, from the head down.
pub fn World.present_at(self, reef: ReefId) -> List<Fish> {
  @society.queue(reef).filter(one => one.place is :home(_))
}
