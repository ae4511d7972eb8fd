// Turns the pointer's events into things done to the lagoon or to the view of it.
import shading { Vec2, vec2 }
import extra/gestures
import widgets/toasts
import ../life/keeper
import ../life/net
import ../rules/fish { FishId }
import ./card
import ./viewport

pub type Tool = net | grow_reef

pub var tool = Tool.net

// Where the mouse is hovering. It's in the window's pixels, so that it stays with the pointer as
// the view moves.
pub var hover_point: Vec2? = none

pub fn choose(next: Tool) {
  @tool = next
  leave()
}

// What the press that's under way is doing. A touch only becomes netting once it's a drag, so that
// a press of any length can pick out a fish without disturbing her. With Grow reef, a press
// only aims for a moment, in case a drag or a pinch is on its way. Its spot is a place in the
// lagoon, so that moving the view doesn't change what grows.
type Grip = free | touching(FishId) | netting | aiming(Vec2) | growing(Vec2)

var pointers = gestures.Pointers.new()
var grip = Grip.free

pub live is_netting = @grip == :netting

fn point_of(event: PointerEvent) -> Vec2 { vec2(F32(event.x), F32(event.y)) }

fn place_of(event: PointerEvent) -> Vec2 { viewport.lens.place_under(point_of(event)) }

pub fn press(event: PointerEvent) {
  if event.button != 0 { return }
  @pointers.press(event)

  // A second finger turns the press into a pinch.
  if @pointers.count() > 1 { return let_go() }
  if @tool == :grow_reef {
    @grip = :aiming(place_of(event))
    keep_growing()
  } else if viewport.fish_at(point_of(event)) is some(id) {
    @grip = :touching(id)
    card.pick(id)
  }
}

// The reef goes on growing for as long as the press lasts.
action keep_growing() {
  restart if running

  await sleep(300ms)
  if @grip is :aiming(place) { @grip = :growing(place) }
  var is_repeat = false
  while @grip is :growing(place) and grow_reef(place, is_repeat) {
    is_repeat = true
    await sleep(550ms)
  }
}

fn grow_reef(place: Vec2, is_repeat: Bool) -> Bool {
  has_grown = keeper.grow_reef(place, is_repeat)
  if not has_grown { toasts.show("That reef is as rich as coral can be.") }
  has_grown
}

pub fn move(event: PointerEvent) {
  if @pointers.count() == 0 { return hover(point_of(event)) }
  motion = @pointers.move(event) else return

  // The press is now a drag. If it has no fish to carry or coral to go on with, it moves the view.
  match @grip {
    :touching(id) => {
      keeper.scoop(id)
      @grip = if keeper.world.net.held == id { :netting } else { :free }
    }
    :aiming(_) => @grip = :free
    :free | :netting | :growing(_) => {}
  }

  if @tool == :net { leave() }
  if @grip == :netting { keeper.move_net(place_of(event)) }
  if @grip == :free {
    viewport.follow(motion)
    if @tool == :grow_reef and not event.touch { hover(point_of(event)) }
  }
}

fn hover(point: Vec2?) {
  claim identical(keeper.world, old keeper.world)

  @hover_point = point
  card.refresh()
}

pub fn leave() { hover(none) }

pub fn lift(event: PointerEvent) {
  claim net.release called

  // After a quick flick, the pointer may be lifted beyond where its last move was heard.
  if @grip is :touching(_) | :netting { move(event) }
  is_tap = @pointers.lift(event)
  if is_tap and @grip == :free { card.pick(none) }
  if @grip is :aiming(place) { _ = grow_reef(place, is_repeat: false) }
  let_go()
}

pub fn cancel(event: PointerEvent) {
  claim net.release called

  @pointers.cancel(event)
  let_go()
}

// This empties the net whatever the grip is. If the end of a drag is never heard, as when a context
// menu swallows it, the next press has another grip while the fish is still held.
fn let_go() {
  keeper.release()
  @grip = :free
}

// The card passes its wheel on too, so the point is taken from the window's corner.
pub fn turn_wheel(event: PointerEvent) {
  in_window = PointerEvent { ..event, x: event.client_x, y: event.client_y }
  viewport.follow(gestures.wheel(in_window, always_zooms: true))
}

// The arrows, +, - and 0 move the view. `gestures.key` would leave them to a button that has the
// focus, but none of the toolbar's uses them.
pub fn press_key(event: KeyEvent) {
  (key, window) = (KeyEvent { ..event, target_is_self: true }, viewport.lens.window)
  if gestures.key(key, F64(window.x), F64(window.y)) is some(motion) { viewport.follow(motion) }
}
