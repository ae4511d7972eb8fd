// Lays out what grows on each reef. The richer a reef is, the more colonies it has, and the larger
// and brighter they are.
import shading {
  Quad, Rgb, Rgba, Vec2, direction, mix, noise, random, rgb, saturate, smoothstep, srgb, vec2,
}
import ../life/lagoon { Reef, Shape, slant }
import ./colony { Colony }
import ./water { Water }

const rocks_per_reef = 11
const colonies_per_reef = 34

// Turning by this much each time spreads things evenly round a point.
const golden_angle: F32 = 2.4

// Coral is kept to warm and purple colors, since yellow, green and blue are the fishes'.
const other_colors: [u32; 6] = [0xf2789f, 0xa678e6, 0xf08a5d, 0xd957a8, 0x8f7fe8, 0xe9a0a0]
const other_shapes: [Shape; 7] = [:brain, :staghorn, :fan, :plates, :tubes, :anemone, :brain]

// Sorted from far to near. A reef's coral all stands on top of its rocks.
pub fn colonies(reefs: [Reef]) -> List<Colony> {
  var all = List<Colony>()
  for reef in reefs.sorted_by(reef => reef.at.y) {
    all.append(List.filled_by(rocks_per_reef, k => rock(reef, k)).sorted_by(one => one.base.y))
    corals = List.filled_by(colonies_per_reef, k => coral(reef, k)).filter(one => one.size > 0.05)
    all.append(corals.sorted_by(one => one.base.y))
  }

  all
}

fn spot(reef: Reef, k: Int, distance: F32) -> Vec2 {
  reef.at + direction(F32(k) * golden_angle + F32(reef.id)) * vec2(1, slant) * distance
}

fn rock(reef: Reef, k: Int) -> Colony {
  seed = random(reef.id * 100 + k)
  outward = (F32(k) / F32(rocks_per_reef)).sqrt()
  Colony {
    shape: :rock,
    base: spot(reef, k, outward * reef.radius() * 0.85) + vec2(0, 2),
    size: reef.radius() * mix(0.58, 0.25, outward) * (0.85 + seed * 0.3) * saturate(reef.lushness),
    color: rgb(0.09, 0.17, 0.24).mix(rgb(0.17, 0.13, 0.28), seed),
    seed,
  }
}

// The colonies sprout one after another, from the middle of the reef outward.
fn coral(reef: Reef, k: Int) -> Colony {
  seed = random(reef.id * 100 + k + 50)
  grown = smoothstep(0, 1.2, reef.lushness - (F32(k) * 0.27 - 0.25)) * saturate(reef.lushness)
  is_typical = k % 3 == 0
  pick = reef.id * 3 + k - k / 3
  color = srgb(if is_typical { reef.style().color } else { other_colors[pick % other_colors.size] })
  tint = rgb(1.25, 0.65 + seed * 0.6, 1.3 - seed * 0.75)
  Colony {
    shape: if is_typical { reef.style().shape } else { other_shapes[pick % other_shapes.size] },
    base: spot(reef, k, F32(k).sqrt() * 2.9),
    size: grown * (3.0 + seed * 1.5 + (if is_typical { 1.9 } else { 0 }) * (1 - F32(k) / 30)),
    color: rgb(0.36, 0.4, 0.46).mix(color * tint, smoothstep(-2, 5, reef.lushness)),
    seed,
  }
}

// Grazing fish keep a ring of sand bare and pale round each reef. At night it takes the reef's
// `glow`.
pub data Halo { at: Vec2, radius: F32, strength: F32, glow: Rgb }

pub fn halo(reef: Reef) -> Halo {
  Halo {
    at: reef.at + vec2(0, 2),
    radius: reef.radius() + 9,
    strength: saturate(reef.lushness),
    glow: srgb(reef.style().color) * (0.08 + reef.lushness * 0.018),
  }
}

pub fn Halo.quad(self) -> Quad { Quad.rectangle(@at, vec2(2, 2 * slant) * @radius, 0) }

pub fn Halo.color_at(self, at: Vec2, sea: Water) -> Rgba {
  outward = water.on_floor(at - @at).length() / @radius + noise(at * 0.3) * 0.1
  sand = (rgb(0.06, 0.44, 0.47) + @glow * sea.night) * (0.9 + noise(at * 3) * 0.2)
  sand.mix(rgb(0.004, 0.05, 0.1), smoothstep(0.74, 0.42, outward))
    .with_alpha(smoothstep(1, 0.62, outward) * 0.8 * @strength)
}
