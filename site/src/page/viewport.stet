// Keeps the lens that the page looks through. Points are in the window's pixels, and places in the
// lagoon's units.
import shading { Vec2, vec2 }
import extra/gestures { Motion }
import ../draw/shoal
import ../life/keeper
import ../life/net { Net }
import ../life/world { World }
import ../rules/fish { FishId }
import ./lens { Lens }

pub var lens = Lens.new(vec2(1, 1), vec2(1, 1))

pub fn show_whole_lagoon(window: Vec2) {
  @lens = Lens.new(keeper.world.lagoon.size, window, has_panel: @lens.has_panel)
}

pub fn fit(window: Vec2) {
  if @lens.window != window { @lens.fit(window, @lens.has_panel) }
}

pub fn follow(motion: Motion) {
  claim identical(keeper.world.society, old keeper.world.society)
  claim if old keeper.world.net.held is none { identical(keeper.world, old keeper.world) }

  var moved = copy @lens
  moved.follow(motion)
  look_through(moved)
}

pub fn make_room(has_panel: Bool) {
  claim has_only_looked(old keeper.world, keeper.world)

  var fitted = copy @lens
  fitted.fit(@lens.window, has_panel)
  look_through(fitted)
}

// Nothing is different, unless there's a fish in the net and the hand that holds it has moved.
pub spec fn has_only_looked(before: World, after: World) -> Bool {
  identical(after, World { ..before, net: Net { ..before.net, hand: after.net.hand } })
    and (before.net.held is not none or identical(after, before))
}

// A net that's in use stays with the pointer, so the lagoon moves under it.
fn look_through(next: Lens) {
  hand = @lens.point_of(keeper.world.net.hand)
  @lens = next
  if keeper.world.net.held is not none { keeper.move_net(@lens.place_under(hand)) }
}

// A fish is easy to catch, even when it's only a few pixels long.
pub fn fish_at(point: Vec2) -> FishId? {
  shoal.fish_at(keeper.world, @lens.place_under(point), max(5, 26 / @lens.scale()))
}
