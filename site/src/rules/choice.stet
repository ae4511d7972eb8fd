// How a female chooses between a long wait on rich coral and a short one on poor coral.
import ./coral { Richness }
import ./fish { Fish, FishId }

// What a fish knows of a reef. `rivals` is how many she has met there who'd be ahead of her.
pub data Prospect { richness: Richness, rivals: Size }

// One level of richness is worth 10 to every fish, but they differ in what a rival costs them.
pub table Temper | cost_of_a_rival: Int {
  patient        | 11
  steady         | 14
  impatient      | 17
}

const worth_of_richness = 10

// A reef has to beat her own by more than this, which stops her from dithering between two.
const loyalty = 3

pub fn Temper.appeal(self, prospect: Prospect) -> Int {
  worth_of_richness * prospect.richness - @cost_of_a_rival * prospect.rivals
}

pub fn Temper.would_move(self, home: Prospect, there: Prospect) -> Bool {
  // She never moves for nothing.
  claim if result { there.richness > home.richness or there.rivals < home.rivals }

  // She always takes a reef that's better in one way and no worse in the other.
  claim if there.richness >= home.richness and there.rivals <= home.rivals {
    result == (there != home)
  }

  @appeal(there) > @appeal(home) + loyalty
}

pub proof fn nobody_goes_round_in_circles(temper: Temper, a: Prospect, b: Prospect, c: Prospect) {
  claim if temper.would_move(a, b) { not temper.would_move(b, a) }
  claim if temper.would_move(a, b) and temper.would_move(b, c) { not temper.would_move(c, a) }
}

// She forgets a rival whom she hasn't met for this many ticks.
const memory_ticks = 30 * fish.ticks_per_second

// The rivals that one fish has met lately, each with the tick when she last did.
pub type Rivals { last_met: Map<FishId, Int> = Map() }

pub fn Rivals.new() -> Rivals { Rivals {} }

pub fn Rivals.has(self, id: FishId) -> Bool { @last_met.has(id) }

pub fn Rivals.note(edit self, observer: Fish, met: Fish, now: Int) {
  claim @has(met.id) == met.outranks(observer)
  claim every other: FishId { other == met.id or @has(other) == old @has(other) }

  if met.outranks(observer) { @last_met[met.id] = now } else { @last_met.swap_remove(met.id) }
}

pub fn Rivals.forget_stale(edit self, now: Int) {
  @last_met.retain((_, then) => now - then < memory_ticks)
}

// How long she thinks her wait in this group would be. Those that she hasn't met don't count.
pub fn Rivals.count_in(self, group: [Fish]) -> Size { group.count(member => @has(member.id)) }
