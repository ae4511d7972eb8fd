// How fast the lagoon runs.
import ../life/keeper

const step_seconds = 1.0 / 60.0

pub table Pace | speed: F64 {
  paused       | 0.0
  normal       | 1.0
  fast         | 4.0
}

pub var current = Pace.normal
var unspent = step_seconds / 4.0

pub fn toggle(chosen: Pace) {
  claim identical(keeper.world, old keeper.world)

  @current = if @current == chosen { :normal } else { chosen }
}

// Steps are all the same length, so the world runs the same way on any screen.
pub fn advance(seconds: F64) {
  @unspent += seconds * @current.speed
  while @unspent >= step_seconds {
    keeper.step(F32(step_seconds))
    @unspent -= step_seconds
  }

  keeper.animate(F32(seconds))
}
