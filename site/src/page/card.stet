// Which fish's card shows, and what it says.
import ../life/keeper
import ../rules/fish { FishId }
import ./hands
import ./profile { Profile }
import ./reader
import ./viewport

// The card is about the fish that was last picked out, or else the one that Net is hovering over.
var picked: FishId? = none
var hovered: FishId? = none

pub live subject = @picked else @hovered
pub live has_picked = @picked is not none
pub live is_over_fish = @hovered is not none

pub var profile: Profile? = none

pub fn refresh() {
  @hovered = hovered_fish()
  @profile = if @subject is some(id) { Profile.of(keeper.world, id) } else { none }
  if @profile is none { @picked = none }
}

fn hovered_fish() -> FishId? {
  if hands.tool == :net { viewport.fish_at(try hands.hover_point) } else { none }
}

pub fn pick(id: FishId?) {
  claim identical(keeper.world, old keeper.world)
  claim identical(reader.telling, old reader.telling)

  @picked = id
  refresh()
}

pub fn put_away(id: FishId) {
  claim identical(keeper.world, old keeper.world)

  if @picked == id { pick(none) }
}
