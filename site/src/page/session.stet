// How fast the world runs, and how it's being looked at.
import browser
import shading { Vec2, vec2 }
import extra/gestures { Motion }
import ../draw/cursor { Cursor }
import ../draw/scene
import ../draw/shoal
import ../life/keeper
import ../life/net { Net }
import ../life/world { World }
import ../rules/fish { FishId }
import ./lens { Lens }
import ./profile { Profile }
import ./reader
import ./report { Report }

const step_seconds = 1.0 / 60.0

pub table Pace | speed: F64 {
  paused       | 0.0
  normal       | 1.0
  fast         | 4.0
}

pub var pace = Pace.normal
var unspent = step_seconds / 4.0

pub var report = Report {}
pub var profile: Profile? = none

// The card is about the fish that was last touched, or else the one under the pointer.
var picked: FishId? = none
var hovered: FishId? = none

// Where the mouse is hovering, with Net or with Grow reef. They're in the window's pixels, so that
// they stay with the pointer as the view moves.
var fishing_point: Vec2? = none
var grow_reef_point: Vec2? = none

pub live has_picked = @picked is not none
pub live is_over_fish = @hovered is not none
pub var lens = Lens.new(vec2(1, 1), vec2(1, 1))

pub fn begin(window: Vec2, seed: Int = 1) {
  keeper.start_over(seed, is_tall: window.y > window.x)
  @lens = Lens.new(keeper.world.lagoon.size, window, has_panel: @lens.has_panel)
  @picked = none
  refresh()
}

fn refresh() {
  @report = Report.of(keeper.world)
  refresh_card()
  reader.refresh()
}

fn refresh_card() {
  @hovered = if @fishing_point is some(point) { fish_at(point) } else { none }
  @profile = if (@picked else @hovered) is some(id) { Profile.of(keeper.world, id) } else { none }
  if @profile is none { @picked = none }
}

task keep_reporting {
  loop {
    await sleep(200ms)
    refresh()
  }
}

pub fn toggle_pace(chosen: Pace) {
  claim identical(keeper.world, old keeper.world)

  @pace = if @pace == chosen { :normal } else { chosen }
}

// Steps are all the same length, so the world runs the same way on any screen.
pub fn advance(seconds: F64) {
  @unspent += seconds * @pace.speed
  while @unspent >= step_seconds {
    keeper.step(F32(step_seconds))
    @unspent -= step_seconds
  }

  keeper.animate(F32(seconds))
}

pub fn draw(canvas: HTMLCanvasElement, window: Vec2) {
  if @lens.window != window { @lens.fit(window, @lens.has_panel) }
  grow_reef_at = @grow_reef_point.map(point => @lens.place_under(point))
  scene.draw(
    keeper.world,
    Cursor { fish: @picked else @hovered, grow_reef_at },
    reader.telling?.routes,
    @lens.camera(),
    canvas,
  )
}

pub fn move_lens(motion: Motion) {
  claim identical(keeper.world.society, old keeper.world.society)
  claim if old keeper.world.net.held is none { identical(keeper.world, old keeper.world) }

  var moved = copy @lens
  moved.follow(motion)
  look_through(moved)
}

pub fn make_room(has_panel: Bool) {
  claim has_only_looked(old keeper.world, keeper.world)

  var fitted = copy @lens
  fitted.fit(@lens.window, has_panel)
  look_through(fitted)
}

// Nothing is different, unless there's a fish in the net and the hand that holds it has moved.
pub spec fn has_only_looked(before: World, after: World) -> Bool {
  identical(after, World { ..before, net: Net { ..before.net, hand: after.net.hand } })
    and (before.net.held is not none or identical(after, before))
}

// A net that's in use stays with the pointer, so the lagoon moves under it.
fn look_through(next: Lens) {
  hand = @lens.point_of(keeper.world.net.hand)
  @lens = next
  if keeper.world.net.held is not none { move_net(hand) }
}

// ## The viewer's moves. Points are in the window's pixels, and places in the lagoon's units.

// A fish is easy to catch, even when it's only a few pixels long.
pub fn fish_at(point: Vec2) -> FishId? {
  shoal.fish_at(keeper.world, @lens.place_under(point), max(5, 26 / @lens.scale()))
}

pub fn hover(fishing: Vec2?, growing: Vec2?) {
  claim identical(keeper.world, old keeper.world)

  (@fishing_point, @grow_reef_point) = (fishing, growing)
  refresh_card()
}

pub fn pick(id: FishId?) {
  claim identical(keeper.world, old keeper.world)
  claim identical(reader.telling, old reader.telling)

  @picked = id
  refresh_card()
}

pub fn put_away_card(id: FishId) {
  claim identical(keeper.world, old keeper.world)

  if @picked == id { pick(none) }
}

// Returns whether the net has her.
pub fn scoop(id: FishId) -> Bool {
  keeper.scoop(id)
  keeper.world.net.held == id
}

pub fn move_net(point: Vec2) { keeper.move_net(@lens.place_under(point)) }

pub fn release() { keeper.release() }

pub fn put_back(move: Size) {
  keeper.put_back(move)
  refresh()
}

pub fn grow_reef(place: Vec2, is_repeat: Bool) -> Bool { keeper.grow_reef(place, is_repeat) }
