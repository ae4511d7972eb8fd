// How a fish moves through the water.
import shading { Vec2, mix }

// Speeds, in the lagoon's units a second.
pub const dawdle: F32 = 6
pub const cruise: F32 = 11
pub const dash: F32 = 17

// `nudge` keeps her off her neighbors. `facing` runs from -1.0 for left to 1.0 for right, and
// `stroke` is the angle that her tail has reached in its beat.
pub data Body {
  at: Vec2,
  goal: Vec2,
  speed: F32 = dawdle,
  velocity: Vec2 = Vec2.zero(),
  nudge: Vec2 = Vec2.zero(),
  facing: F32 = 1,
  stroke: F32 = 0,
}

pub fn Body.new(at: Vec2) -> Body { Body { at, goal: at, stroke: at.x } }

pub fn Body.aim(edit self, goal: Vec2, speed: F32) { (@goal, @speed) = (goal, speed) }

pub fn Body.is_near(self, place: Vec2, distance: F32) -> Bool {
  (place - @at).length_squared() < distance * distance
}

pub fn Body.swim(edit self, seconds: F32) {
  // She slows as she arrives, and surges and weaves a little with each few beats of her fins.
  to_goal = @goal - @at
  heading = to_goal.normalize_or_zero()
  pace = min(@speed, to_goal.length() * 3) * (1 + (@stroke * 0.21).sin() * 0.25)
  wanted = (heading + heading.perpendicular() * ((@stroke * 0.13).sin() * 0.3)) * pace + @nudge
  @velocity = @velocity.mix(wanted, min(seconds * 2.6, 1))
  @at += @velocity * seconds
  @stroke += seconds * (5 + @velocity.length() * 0.8)

  // She doesn't turn round for a slight drift backward.
  side = if @velocity.x.abs() > 0.8 { @velocity.x } else { @facing }
  @facing = mix(@facing, F32(1).copysign(side), min(seconds * 9, 1))
}
