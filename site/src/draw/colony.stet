// One rock or colony of coral, and the shaders that cut each shape out of a quad. A shape is worked
// out in units of its size, from the middle of its base, with y running up.
import shading {
  Quad, Rgb, Rgba, Vec2, abs, cos, direction, fract, mix, noise, rgb, saturate, sin, smoothstep,
  vec2, white,
}
import ../life/lagoon { Shape }
import ./water { Water, coverage, distance_to_line }

// `seed` runs from 0.0 to 1.0, and makes each one different.
pub data Colony { shape: Shape, base: Vec2, size: F32, color: Rgb, seed: F32 }

// `edge` is the distance to the shape's outline. `light` is how bright the point is, and `tip` is
// how near it is to the pale growing tips.
data Surface { edge: F32, light: F32, tip: F32 = 0 }

pub fn Colony.quad(self) -> Quad {
  Quad.rectangle(@base - vec2(0, @size * 0.6), vec2(2.4, 2.1) * @size, 0)
}

pub fn Colony.color_at(self, at: Vec2, sea: Water) -> Rgba? {
  point = vec2(at.x - @base.x, @base.y - at.y) / @size
  sway = sin(sea.time * 1.1 + @base.x * 0.2 + @seed * 2)
  surface = match @shape {
    :rock => rock(point, @seed)
    :brain => brain(point, @seed)
    :staghorn => staghorn(point, @seed)
    :fan => fan(point - vec2(sway * 0.07 * point.y * point.y, 0), @seed)
    :plates => plates(point, @seed)
    :tubes => tubes(point, @seed)
    :anemone => anemone(point, @seed, sea.time)
  }

  // A soft shadow round each shape sets it apart from those behind it.
  cover = coverage(surface.edge, sea.pixel / @size)
  shadow = smoothstep(0.14, -0.05, surface.edge) * smoothstep(1.6, 0.2, point.y) * 0.55
  alpha = cover + shadow * (1 - cover)
  if alpha < 0.004 { return none }

  shade = rgb(0.004, 0.018, 0.06)
  lit = shade + @color.mix(white, surface.tip * 0.5) * surface.light
  shade.mix(lit, cover / alpha).with_alpha(alpha)
}

// The distance from the middle of a dome whose foot bulges toward the viewer. Its edge is at 1.0.
fn dome(point: Vec2, height: F32) -> F32 {
  vec2(point.x, max(point.y / height, -point.y * 3.4)).length()
}

fn rock(point: Vec2, seed: F32) -> Surface {
  place = point * 2.4 + vec2(seed * 90, 0)
  lumps = noise(place)
  relief = (lumps - noise(place + vec2(-0.1, 0.25))) * 0.9 + (noise(place * 4.3) - 0.5) * 0.3
  Surface {
    edge: (dome(point, 0.75) - 1.05 + lumps * 0.25) * 0.6,
    light: saturate(0.42 + point.y * 0.85 - point.x * 0.12 + relief),
  }
}

fn brain(point: Vec2, seed: F32) -> Surface {
  reach = dome(point, 0.85) / 0.8
  over_the_dome = point * (1 + reach * reach * 0.45)
  ridge = sin(noise(over_the_dome * 2.6 + vec2(seed * 70, 0)) * 24)
  sunlit = saturate(1.05 - (point - vec2(-0.2, 0.55)).length() * 0.95)
  Surface {
    edge: (reach - 1) * 0.6,
    light: sunlit * (0.72 + ridge * 0.3),
    tip: saturate(ridge) * sunlit * 0.35,
  }
}

// Each round measures one branch, and then folds the plane at its end, which makes the next a pair.
fn staghorn(point: Vec2, seed: F32) -> Surface {
  bend = vec2(noise(point * 1.7 + vec2(seed * 50, 0)), noise(point * 1.9 - vec2(seed * 30, 0)))
  var at = point + (bend - vec2(0.5, 0.5)) * (0.3 * saturate(point.y))
  var length: F32 = 0.1, radius: F32 = 0.1, nearest = Surface { edge: 9, light: 0 }
  for round in 0..5 {
    edge = distance_to_line(at, Vec2.zero(), vec2(0, length)) - radius
    if edge < nearest.edge {
      grown = (F32(round) + saturate(at.y / length)) / 5
      roundness = 0.65 + 0.35 * saturate(-edge / radius)
      nearest = Surface { edge, light: (0.15 + grown) * roundness, tip: grown.powi(6) }
    }

    at = vec2(abs(at.x), at.y - length).rotate(direction(0.62 - F32(round) * 0.07))
    (length, radius) = (0.44 - F32(round) * 0.06, radius * 0.83)
  }

  nearest
}

fn fan(point: Vec2, seed: F32) -> Surface {
  (angle, reach) = (point.x.atan2(point.y + 0.05), point.length())
  scallops = noise(vec2(angle * 4, seed * 60)) * 0.22
  outline = (point - vec2(0, 0.78)).length() - 0.78 + scallops * reach * 0.8
  wander = noise(point * 3 + vec2(seed * 40, 0))
  rib = abs(sin(angle * 7 + wander * 2.2)) * reach / 7 - 0.016
  mesh = 0.045
    - (vec2(angle * 5.5 + wander, reach * 8 + wander).map(fract) - vec2(0.5, 0.5)).length() * 0.13
  stem = distance_to_line(point, Vec2.zero(), vec2(0, 0.3)) - 0.04
  Surface {
    edge: min(stem, max(outline, min(min(rib, mesh), -0.04 - outline))),
    light: (0.3 + reach * 0.6) * mix(1.15, 0.8, smoothstep(-0.01, 0.015, rib)),
    tip: smoothstep(-0.14, 0, outline) * reach * 0.4,
  }
}

// Three plates on a stalk, each smaller than the one below.
fn plates(point: Vec2, seed: F32) -> Surface {
  var top = Surface { edge: distance_to_line(point, Vec2.zero(), vec2(0, 0.7)) - 0.12, light: 0.1 }
  for level in 0..3 {
    k = F32(level)
    radius = 0.88 - k * 0.2
    from_middle = (point - vec2(sin(seed * 40 + k * 2.6) * 0.16, 0.2 + k * 0.3)) * vec2(1, 2.7)
    reach = from_middle.length() / radius + sin(from_middle.x * 13 + seed * 9 + k) * 0.035
    edge = (reach - 1) * radius * 0.45
    if edge < max(top.edge, 0) {
      rings = sin(reach * 21) * 0.06
      light = 0.25 + reach * 0.55 + rings
      top = Surface { edge: min(edge, top.edge), light, tip: smoothstep(0.75, 1, reach) * 0.8 }
    } else {
      top.light *= mix(0.35, 1, smoothstep(0, 0.12, edge))
    }
  }

  top
}

// Tube sponges that lean away from each other. The nearer ones are shorter.
fn tubes(point: Vec2, seed: F32) -> Surface {
  var top = Surface { edge: 9, light: 0 }
  for tube in 0..5 {
    k = F32(tube)
    lean = (fract(k * 0.382 + seed) - 0.5) * 0.95
    height = 1.3 - k * 0.17
    at = (point - vec2(lean * 0.55, 0)).rotate(direction(lean * 0.6))
    width = 0.1 + 0.07 * saturate(at.y / height)
    mouth = vec2(at.x, (at.y - height) * 1.8).length() - width
    edge = min(max(abs(at.x) - width, max(at.y - height, -0.05 - at.y)), mouth * 0.6)
    if edge < max(top.edge, 0) {
      side = (0.15 + at.y / height * 0.65) * (0.35 + 0.65 * saturate(cos(at.x / width * 1.3 + 0.4)))
      lip = smoothstep(0.015, -0.015, mouth)
      light = mix(side, 1, lip) * mix(1, 0.07, smoothstep(-0.035, -0.07, mouth))
      top = Surface { edge: min(edge, top.edge), light, tip: lip * 0.5 }
    }
  }

  top
}

// Three crowns of tentacles, one in front of another.
fn anemone(point: Vec2, seed: F32, time: F32) -> Surface {
  reach = point.length()
  var top = Surface { edge: (dome(point, 1) - 0.25) * 0.5, light: 0.2 }
  for crown in 0..3 {
    k = F32(crown)
    (length, count) = (1.05 - k * 0.24, 4.6 - k * 0.9)
    straight = point.x.atan2(point.y)
    angle = straight + sin(time * 1.4 + seed * 9 + k + straight * 1.5 - reach * 2.5) * reach * 0.2
    tentacle = (angle * count + k * 0.37).round().clamp(-count * 1.4, count * 1.4).round()
    across = (angle - (tentacle - k * 0.37) / count) * reach
    end = length * (0.85 + 0.15 * sin(tentacle * 5 + seed * 30))
    edge = vec2(across, max(reach - end, 0)).length() - 0.06
    if edge < max(top.edge, 0) {
      along = saturate(reach / end)
      light = (0.15 + along * 0.8) * (0.7 - edge * 5)
      top = Surface { edge: min(edge, top.edge), light, tip: along.powi(8) }
    }
  }

  top
}
