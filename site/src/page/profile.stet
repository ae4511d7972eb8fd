// What the card says about one fish.
import ../life/world { World }
import ../life/wrasse { Visit }
import ../rules/fish { Fish, FishId, ticks_per_second }
import ./report
import ./words { reef_name }
import ../life/travel

// `share` runs from 0.0 to 1.0.
pub data Gauge { label: Text, share: F64 }

pub data Profile {
  name: Text,
  sex: Literal,
  about: Text,
  standing: Text,
  doing: Text,
  gauge: Gauge?,
}

pub fn Profile.of(world: World, id: FishId) -> Profile? {
  one = try world.society.fish.get(id)
  grams = (F64(one.size) / 1000.0).to_fixed(1)
  Profile {
    name: words.name_of(id),
    sex: report.sex_of(one),
    about: "{report.sex_of(one)}, {grams} g, {world.wrasses[id].temper.name}",
    standing: standing_of(world, one),
    doing: errand_of(world, one),
    gauge: gauge_of(one),
  }
}

fn standing_of(world: World, one: Fish) -> Text {
  reef = one.group() else return "In no group"
  ahead = world.society.count_ahead(one, reef)
  match ahead {
    0 => "Head of {reef_name(world, reef)}"
    1 => "Next in line at {reef_name(world, reef)}"
    else => "Behind {ahead} others at {reef_name(world, reef)}"
  }
}

fn errand_of(world: World, one: Fish) -> Text {
  match world.wrasses[one.id].errand {
    :grazing if one.sex == :female => "Grazing, and watching her rivals."
    :grazing => "Making the rounds of the group."
    :visiting(visit) if one.sex == :female => comparison(world, one.id, visit)
    :visiting(visit) => "Trying his luck at {reef_name(world, visit.reef)}."
    :homing(reef) => "Heading for {reef_name(world, reef)}."
    :wandering(_) => "Roving, with no territory."
    :held => "Resting in your net."
    :spawning(_) => "Rushing up to spawn."
    :departing(_) => "Slipping away to the open sea."
  }
}

fn comparison(world: World, id: FishId, visit: Visit) -> Text {
  there = travel.known_to(world, id, visit.reef).prospect
  rivals = there.rivals.with_noun("rival", "rivals")
  found = "Looking at {reef_name(world, visit.reef)}: coral {there.richness}, {rivals} met so far."
  other = visit.fallback else return found
  others = other.prospect.rivals.with_noun("rival", "rivals")
  "{found} {reef_name(world, other.reef)} has coral {other.prospect.richness} and {others}."
}

fn gauge_of(one: Fish) -> Gauge? {
  match one.sex {
    :male => none
    :changing(_) => Gauge { label: "Becoming a male", share: wrasse.change_of(one) }
    :female if one.size < fish.mature_size => Gauge {
      label: "Growing up",
      share: F64(one.size) / F64(fish.mature_size),
    }
    :female => {
      // Her count goes on past the end while a senior whom she hasn't met is ahead of her.
      ticks = min(one.unchallenged, fish.long_enough)
      (waited, needed) = (ticks / ticks_per_second, fish.long_enough / ticks_per_second)
      Gauge {
        label: "Unchallenged for {waited} of {needed} seconds",
        share: F64(ticks) / F64(fish.long_enough),
      }
    }
  }
}
