// The map. Places are in the lagoon's own units, with y running down, and a big fish is 9 long.
import math { tau }
import random { Rng }
import shading { Vec2, direction, vec2 }
import ../rules/coral { Richness }
import ../rules/fish { ReefId }

pub type Shape = rock | brain | staghorn | fan | plates | tubes | anemone

// Each reef has a name, and a shape and a color that much of its coral shares.
pub data Style { name: Literal, shape: Shape, color: u32 }

const styles: [Style; 12] = [
  Style { name: "Fan Garden", shape: :fan, color: 0xe0459b },
  Style { name: "Staghorn Rise", shape: :staghorn, color: 0xff8a5c },
  Style { name: "Organ Pipes", shape: :tubes, color: 0xa070f0 },
  Style { name: "Anemone Bank", shape: :anemone, color: 0xff6f91 },
  Style { name: "The Terraces", shape: :plates, color: 0xe8734a },
  Style { name: "Brain Rock", shape: :brain, color: 0xe88a9a },
  Style { name: "Bare Knuckle", shape: :staghorn, color: 0xb08cff },
  Style { name: "Ember Fans", shape: :fan, color: 0xff5a45 },
  Style { name: "The Chimneys", shape: :tubes, color: 0xff8c42 },
  Style { name: "Lilac Steps", shape: :plates, color: 0xb985e8 },
  Style { name: "Tassel Bed", shape: :anemone, color: 0xc77dff },
  Style { name: "Rose Thicket", shape: :staghorn, color: 0xff6fae },
]

pub const most_reefs = styles.size

// `lushness` is the richness that shows. It follows the coral's own slowly, so growth looks smooth.
// `disturbed_at` is the tick when one of the viewer's moves last reached it.
pub data Reef {
  id: ReefId,
  at: Vec2,
  natural_richness: Int,
  lushness: F32,
  disturbed_at: Int? = none,
}

pub fn Reef.style(self) -> Style { styles[@id] }

// How far its coral spreads to either side.
pub fn Reef.radius(self) -> F32 { 7.5 + @lushness * 1.05 }

// Its fish keep to an oval, which reaches this far to either side of its `middle`.
pub fn Reef.range(self) -> F32 { @radius() + 6 }

pub fn Reef.middle(self) -> Vec2 { @at - vec2(0, 2) }

const range_shape = vec2(1, 0.74)

pub fn Reef.is_in_range(self, at: Vec2) -> Bool {
  ((at - @middle()) / range_shape).length() < @range()
}

pub fn Reef.random_spot(self, edit luck: Rng) -> Vec2 {
  (turn, outward) = luck.float32_pair()
  @middle() + direction(turn * tau) * range_shape * (@range() * (0.65 + outward * 0.35))
}

// A spot that's some way farther round the reef, clockwise if `way` is 1.0 and back if it's -1.0.
pub fn Reef.spot_after(self, from: Vec2, way: F32, edit luck: Rng) -> Vec2 {
  (turn, outward) = luck.float32_pair()
  bearing = ((from - @middle()) / range_shape).normalize() else vec2(1, 0)
  onward = bearing.rotate(direction(way * (0.7 + turn * 0.8)))
  @middle() + onward * range_shape * (@range() * (0.7 + outward * 0.4))
}

// The sea floor is seen at a slant, so a circle on it is this much less tall than it's wide.
pub const slant: F32 = 0.62

const short_swim: F32 = 76

pub data Lagoon { size: Vec2, reefs: List<Reef> = [] }

// A tall window gets a tall lagoon.
pub fn Lagoon.new(is_tall: Bool) -> Lagoon {
  Lagoon { size: if is_tall { vec2(104, 216) } else { vec2(192, 120) } }
}

// Somewhere that's clear of the edges.
pub fn Lagoon.random_place(self, edit luck: Rng) -> Vec2 {
  (x, y) = luck.float32_pair()
  (vec2(x, y) * 0.76 + vec2(0.12, 0.12)) * @size
}

// A wide reef whose oval the place is in comes before a small one whose middle is nearer.
pub fn Lagoon.nearest_reef(self, at: Vec2) -> Reef {
  under = @reefs.filter(reef => reef.is_in_range(at))
  choices = if under.is_empty() { @reefs[..] } else { under[..] }
  choices.min_by(reef => (reef.middle() - at).length()) else panic("the lagoon has no reefs")
}

// The reefs that a fish from this one would swim to. They're those within a short swim, and always
// the nearest two.
pub fn Lagoon.neighbors(self, id: ReefId) -> List<ReefId> {
  others =
    @reefs.filter(reef => reef.id != id).map(reef => ((reef.at - @reefs[id].at).length(), reef.id))
  var near = List<ReefId>()
  for (distance, other) in others.sorted_by(pair => pair.0) {
    if near.size < 2 or distance < short_swim { near.push(other) }
  }

  near
}

// `place` is a share of the way along the lagoon and across it.
pub data Plot { place: Vec2, richness: Richness }

pub const first_plots: [Plot; 7] = [
  Plot { place: vec2(0.5, 0.56), richness: 9 },
  Plot { place: vec2(0.75, 0.76), richness: 7 },
  Plot { place: vec2(0.38, 0.24), richness: 6 },
  Plot { place: vec2(0.84, 0.42), richness: 5 },
  Plot { place: vec2(0.28, 0.73), richness: 4 },
  Plot { place: vec2(0.14, 0.42), richness: 3 },
  Plot { place: vec2(0.64, 0.22), richness: 2 },
]

pub fn Lagoon.place_of(self, plot: Plot) -> Vec2 {
  if @size.x > @size.y {
    plot.place * @size
  } else {
    vec2(plot.place.y, plot.place.x * 0.86 + 0.03) * @size
  }
}
