// Turns the pointer's events into things done to the lagoon or to the view of it.
import extra/gestures
import ./session

var pointers = gestures.Pointers.new()

pub fn press(event: PointerEvent) { @pointers.press(event) }

pub fn move(event: PointerEvent) {
  if @pointers.move(event) is some(motion) { session.move_lens(motion) }
}

pub fn lift(event: PointerEvent) { @pointers.lift(event) }

pub fn cancel(event: PointerEvent) { @pointers.cancel(event) }

pub fn turn_wheel(event: PointerEvent) {
  session.move_lens(gestures.wheel(event, always_zooms: true))
}
