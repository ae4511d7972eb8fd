// How a female chooses between a long wait on rich coral and a short one on poor coral.
import ./coral { Richness }
import ./fish { Fish, FishId, ReefId }

// What a fish knows of a reef. `rivals` is how many she has met there who'd be ahead of her.
pub data Prospect { richness: Richness, rivals: Size }

// One level of richness is worth 10 to every fish, but they differ in what a rival costs them.
pub table Temper | cost_of_a_rival: Int {
  patient        | 9
  steady         | 13
  impatient      | 19
}

const worth_of_richness = 10

// A reef has to beat her own by more than this, which stops her from dithering between two.
const loyalty = 6

pub fn Temper.appeal(self, prospect: Prospect) -> Int {
  worth_of_richness * prospect.richness - @cost_of_a_rival * prospect.rivals
}

pub fn Temper.would_move(self, home: Prospect, there: Prospect) -> Bool {
  // She never moves for nothing.
  claim if result { there.richness > home.richness or there.rivals < home.rivals }

  // She always takes a reef that's better in one way and no worse in the other.
  claim if there.richness >= home.richness and there.rivals <= home.rivals {
    result == (there != home)
  }

  @appeal(there) > @appeal(home) + loyalty
}

pub proof fn nobody_goes_round_in_circles(temper: Temper, a: Prospect, b: Prospect, c: Prospect) {
  claim if temper.would_move(a, b) { not temper.would_move(b, a) }
  claim if temper.would_move(a, b) and temper.would_move(b, c) { not temper.would_move(c, a) }
}

// She forgets a rival whom she hasn't met for this many ticks.
const memory_ticks = 30 * fish.ticks_per_second

data Sighting { reef: ReefId, at: Int }

// The rivals that one fish has met lately. She has no other way to know how long a queue is.
pub type Rivals { sightings: Map<FishId, Sighting> = Map() }

pub fn Rivals.new() -> Rivals { Rivals {} }

// Anyone who outranks her is a rival at the reef that they belong to.
pub fn Rivals.note(edit self, observer: Fish, met: Fish, now: Int) {
  if met.group() is some(reef) and met.outranks(observer) {
    @sightings[met.id] = Sighting { reef, at: now }
  } else {
    @sightings.swap_remove(met.id)
  }
}

pub fn Rivals.forget_stale(edit self, now: Int) {
  @sightings.retain((_, sighting) => now - sighting.at < memory_ticks)
}

pub fn Rivals.count_at(self, reef: ReefId) -> Size {
  @sightings.count((_, sighting) => sighting.reef == reef)
}

pub fn Rivals.has(self, id: FishId) -> Bool { @sightings.has(id) }
