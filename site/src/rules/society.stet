// All the fish and all the coral. The rest of the program decides who swims where and so who meets
// whom, but it can only change a Society through these methods.
import ./coral { Coral, Richness }
import ./fish { Fish, FishId, Place, ReefId, holds_back }

// `food_gone` is what the fish who have departed had eaten.
pub type Society {
  pub readonly fish: Map<FishId, Fish> = Map(),
  pub readonly corals: List<Coral> = [],
  pub readonly arrivals: Size = 0,
  pub readonly departures: Size = 0,
  food_made: Size = 0,
  food_gone: Size = 0,
}
  // Each fish is listed once, under her own id.
  claim every id, one in @fish { one.id == id and id < @arrivals }
  // Only an arrival or a departure changes the population.
  claim @fish.size == @arrivals - @departures
  // Every milligram that was eaten was made by coral, and none was eaten twice.
  claim @food_made == @corals.sum(c => c.food) + @fish.values().sum(f => f.eaten) + @food_gone
  // The rest hold for any method that's added later too. Only `arrive` and `depart` change which
  // fish there are.
  claim every method except [arrive, depart] {
    every id: FishId { @fish.has(id) == (old @fish).has(id) }
  }
  // Only `feed` changes a fish's size.
  claim every method except [feed] {
    every id, was in old @fish { not @fish.has(id) or @fish[id].size == was.size }
  }
  // Only `tick` changes her sex, or brings a change nearer.
  claim every method except [tick] {
    every id, was in old @fish {
      if @fish.get(id) is some(one) { one.sex == was.sex and one.unchallenged <= was.unchallenged }
    }
  }
  // Nobody begins to change while her group has a male, a changing fish or a larger female.
  claim every method {
    every id, was in old @fish {
      if was.sex == :female and (old self).has_senior(was) and @fish.get(id) is some(one) {
        one.sex == :female
      }
    }
  }
  // Only `relocate` takes her into a group or out of one.
  claim every method except [relocate] {
    every id, was in old @fish { not @fish.has(id) or @fish[id].place == was.place }
  }

pub fn Society.new() -> Society { Society {} }

pub fn Society.population(self) -> Size { @fish.size }

// A reef's group, in no particular order.
pub fn Society.members(self, reef: ReefId) -> List<Fish> {
  claim every one in result { one.group() == reef and @fish.get(one.id) == one }
  claim every _, one in @fish { one.group() != reef or result.has(one) }

  @fish.values().filter(one => one.group() == reef)
}

pub proof fn no_fish_is_in_two_groups(society: Society, here: ReefId, there: ReefId) {
  claim every one in society.members(here) {
    every other in society.members(there) { here == there or one.id != other.id }
  }
}

// It doesn't matter whether that one is at home, or whether the two have met.
pub spec fn Society.has_senior(self, female: Fish) -> Bool {
  any _, other in @fish { holds_back(other, female) }
}

// How many are ahead of her in this reef's queue, or would be if she joined it.
pub fn Society.count_ahead(self, one: Fish, reef: ReefId) -> Size {
  @members(reef).count(other => other.outranks(one))
}

// She has a group, and nobody in it is ahead of her.
pub fn Society.is_head(self, one: Fish) -> Bool {
  claim if one.sex == :female { result == (one.group() is not none and not @has_senior(one)) }

  one.group() is not none and not @fish.any((_, other) => one.is_behind(other))
}

// A reef's group, from its head to the last in line.
pub fn Society.queue(self, reef: ReefId) -> List<Fish> {
  claim is_permutation(result, @members(reef))
  claim every later in 0..result.size {
    every earlier in 0..later { not result[later].outranks(result[earlier]) }
  }

  var queue = @members(reef)
  queue.sort_with((a, b) => a.outranks(b))
  queue
}

// ## Fish

// A young female comes in from the open sea, and has no group yet.
pub fn Society.arrive(edit self, size: Size) -> FishId {
  claim not (old @fish).has(result) and @fish.get(result) == Fish.new(result, size)
  claim every id, one in old @fish { @fish.get(id) == one }

  id = @arrivals
  @fish[id] = Fish.new(id, size)
  @arrivals += 1
  id
}

pub fn Society.depart(edit self, id: FishId) {
  claim not @fish.has(id)
  claim every other: FishId { other == id or @fish.get(other) == (old @fish).get(other) }

  gone = @fish.swap_remove(id) else return
  @food_gone += gone.eaten
  @departures += 1
}

// This is how a fish is netted, is let go, goes scouting or joins a group.
pub fn Society.relocate(edit self, id: FishId, place: Place) {
  require @fish.has(id)
  claim @population() == old @population()
  claim @fish.get(id) == (old @fish[id]).moved_to(place)
  claim identical(@corals, old @corals)
  claim every other: FishId { other == id or @fish.get(other) == (old @fish).get(other) }

  @fish[id] = @fish[id].moved_to(place)
}

// Each of the two takes note of the other.
pub fn Society.meet(edit self, a: FishId, b: FishId) {
  require a != b and @fish.has(a) and @fish.has(b)
  claim @fish.get(a) == (old @fish[a]).after_meeting(old @fish[b])
  claim @fish.get(b) == (old @fish[b]).after_meeting(old @fish[a])
  claim every other: FishId {
    other == a or other == b or @fish.get(other) == (old @fish).get(other)
  }

  (first, second) = (@fish[a], @fish[b])
  @fish[a] = first.after_meeting(second)
  @fish[b] = second.after_meeting(first)
}

// A fish who is at home takes a mouthful from her own reef. Returns how much she got.
pub fn Society.feed(edit self, id: FishId) -> Size {
  require @fish.has(id)
  claim @fish.get(id) == (old @fish[id]).after_eating(result)
  claim every other: FishId { other == id or @fish.get(other) == (old @fish).get(other) }
  claim if (old @fish[id]).place is :home(reef) {
    result == (old @corals)[reef].mouthful()
      and @corals[reef].food == (old @corals)[reef].food - result
  } else {
    result == 0
  }

  :home(reef) = @fish[id].place else return 0
  mouthful = @corals[reef].mouthful()
  @corals[reef].food -= mouthful
  @fish[id] = @fish[id].after_eating(mouthful)
  mouthful
}

// ## Coral

pub fn Society.found_reef(edit self, richness: Richness) -> ReefId {
  claim identical(@fish, old @fish)
  claim @corals == old @corals + [Coral { richness }] and result == old @corals.size

  @corals.push(Coral { richness })
  @corals.size - 1
}

pub fn Society.set_richness(edit self, reef: ReefId, richness: Richness) {
  claim identical(@fish, old @fish)

  @corals[reef].richness = richness
}

// ## Time

pub fn Society.tick(edit self) {
  claim @population() == old @population()
  claim every id, one in old @fish {
    everyone = (old @fish).values()
    one.after_tick(everyone) returns _ and @fish.get(id) == one.after_tick(everyone)
  }

  for reef in 0..@corals.size {
    crop = @corals[reef].crop()
    @corals[reef].food += crop
    @food_made += crop
  }

  before = @fish.values()
  for _, edit one in @fish { one = one.after_tick(before) }
}
