// The coral of one reef, which makes the food that its fish eat.

pub const most_richness = 10

pub type Richness = Int where 1 <= it <= most_richness

// `food` is in milligrams.
pub data Coral { richness: Richness, food: Size = 0 }

// What it makes in a tick. It rests while its larder is full.
pub fn Coral.crop(self) -> Size {
  claim (result == 0) == (@food >= @larder())

  if @food < @larder() { 2 * @richness + 2 } else { 0 }
}

pub fn Coral.larder(self) -> Size { 300 * @richness }

// Rich coral gives bigger mouthfuls, which is why it's worth waiting on.
pub fn Coral.mouthful(self) -> Size {
  claim result <= @food
  claim @food == 0 or result > 0

  min(@food, 12 + 8 * @richness)
}

pub proof fn richer_coral_feeds_better(poor: Coral, rich: Coral) {
  require poor.richness < rich.richness

  // Neither is about to run out.
  claim if poor.food >= 100 and rich.food >= 100 { poor.mouthful() < rich.mouthful() }
  claim if poor.food == rich.food and poor.crop() > 0 { poor.crop() < rich.crop() }
}
