// All that there is to a fish beyond the society's record of her: her body, and what's on her mind.
import shading { Vec2 }
import ../rules/choice { Rivals, Temper }
import ../rules/fish { Fish, FishId, ReefId }
import ./body { Body }
import ./cascade { Urge }
import ./credit { Cause }
import ./journal { Known }

// `fallback` is the reef that she'll go to if this one is no better. `ticks` counts from when she
// gets there.
pub data Visit { reef: ReefId, fallback: Known? = none, met: List<FishId> = [], ticks: Int = 0 }

pub type Errand =
  | grazing
  | visiting(Visit)
  | homing(ReefId)
  | wandering(to: Vec2)
  | held
  | spawning(peak: Vec2)
  | departing(gone_at: Int)

// `morsel` is where she means to take her next bite, and `next_trip_at` is the tick when she'll
// next feel like scouting. Until `rests_until`, no stir will move her.
pub data Wrasse {
  body: Body,
  temper: Temper,
  morsel: Vec2,
  born_at: Int,
  departs_at: Int,
  rivals: Rivals = Rivals(),
  errand: Errand = :grazing,
  next_trip_at: Int = 0,
  rests_until: Int = 0,
  urge: Urge? = none,
  // What put her in her group, or left her without one.
  placed_by: Cause = :nature,
  // Of two fish, the one who was placed last has the higher number, even within one tick.
  placing_order: Int = 0,
  // What put her in her queue or last moved her up it. For a head, it's what made her that.
  rose_by: Cause = :nature,
}

pub fn Wrasse.new(at: Vec2, temper: Temper, born_at: Int, departs_at: Int) -> Wrasse {
  Wrasse { body: Body.new(at), temper, morsel: at, born_at, departs_at }
}

// From nose to tail, in the lagoon's units.
pub fn length_of(one: Fish) -> F32 { 2.6 + F32(one.size).sqrt() * 0.055 }

// How far she has changed, from 0.0 for a female to 1.0 for a male.
pub fn change_of(one: Fish) -> F32 {
  match one.sex {
    :female => 0
    :changing(ticks) => F32(ticks) / F32(fish.change_ticks)
    :male => 1
  }
}
