// Puts the lagoon's doings into words.
import ../life/journal { Known, News }
import ../life/story { Story }
import ../life/world { World }
import ../rules/fish { FishId, ReefId }

const roll = """
  Juno Pip Marlo Sunny Remy Kai Indigo Wren Nori Saffron Cove Dory Ziggy Bo Lark Mango Quill Rio
  Sage Tam Umi Vesper Ash Billie Cleo Dune Echo Fig Gale Haze Io Jude Kit Lumi Miso Nova Olive Pax
  Quince River Sol Teal Uma Val Wynn Yuzu Zest Arlo Basil Cricket Dot Ember Finn Gem Honey Isa Jet
  Kiwi Lou Moss Nell Opal Pepper Rue Skye Tansy Vale Willow Yarrow Zuri Alba Briar Clem Dew Elm Fable
  Ginger Hollis Ivy Jules Koa Lemon Maple Nico Ocean Poppy Robin Sorrel Toffee Winnie
  """

const names: List<Text> = roll.words().list().map(word => "{word}")

// Names are handed down, so the second to bear one is "Juno 2".
pub fn name_of(id: FishId) -> Text {
  name = names[id % names.size]
  if id < names.size { name } else { "{name} {id / names.size + 1}" }
}

pub fn reef_name(world: World, reef: ReefId) -> Text { world.lagoon.reefs[reef].style().name }

pub fn headline(world: World, news: News) -> Text {
  match news {
    :transferred(who, from, to, _) =>
      "{name_of(who)} moved to {reef_name(world, to.reef)}, for {reason(from, to)}."
    :settled(who, reef) => "{name_of(who)} settled at {reef_name(world, reef)}."
    :began_changing(who, reef) => "{name_of(who)} began to change at {reef_name(world, reef)}."
    :became_male(who) => "{name_of(who)} is now a male."
    :driven_off(who, by, reef) =>
      "{name_of(by)} drove {name_of(who)} from {reef_name(world, reef)}."
    :netted(who, some(reef)) => "You netted {name_of(who)} at {reef_name(world, reef)}."
    :netted(who, none) => "You netted {name_of(who)}."
    :released(who, some(reef)) => "You let {name_of(who)} go at {reef_name(world, reef)}."
    :released(who, none) => "You let {name_of(who)} go over the sand."
    :put_back(who, reef) => "You put {name_of(who)} back at {reef_name(world, reef)}."
    :hatched(who) => "{name_of(who)} hatched."
    :departed(who, some(reef)) => "Old {name_of(who)} slipped away from {reef_name(world, reef)}."
    :departed(who, none) => "Old {name_of(who)} slipped away."
    :planted(reef) => "You planted {reef_name(world, reef)}."
    :enriched(reef) => "You enriched {reef_name(world, reef)}."
  }
}

fn reason(from: Known, to: Known) -> Str {
  if to.prospect.richness <= from.prospect.richness { return "a shorter wait" }
  if to.prospect.rivals < from.prospect.rivals {
    "richer coral and a shorter wait"
  } else {
    "richer coral"
  }
}

pub fn title(world: World, told: Story) -> Text {
  back = if told.has_put_back() { " and back" } else { "" }
  match told.deed {
    :netted(who, _) => "{name_of(who)} in the net"
    :let_go(who, _, some(reef)) => "{name_of(who)} to {reef_name(world, reef)}{back}"
    :let_go(who, _, none) => "{name_of(who)} to the sand{back}"
    :planted(reef) => "Planted {reef_name(world, reef)}"
    :enriched(reef) => "Enriched {reef_name(world, reef)}"
  }
}

pub fn ordinal(place: Size) -> Text {
  if place % 100 is 11..=13 { return "{place}th" }
  match place % 10 {
    1 => "{place}st"
    2 => "{place}nd"
    3 => "{place}rd"
    else => "{place}th"
  }
}
