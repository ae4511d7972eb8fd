// Births and old age, which open vacancies even when the viewer does nothing.
import shading { Vec2, vec2 }
import ../rules/choice { Temper }
import ../rules/fish { FishId, ticks_per_second }
import ./body { dash, dawdle }
import ./cascade
import ./credit { credits_heads }
import ./promises { keeps_promises }
import ./world { World }
import ./wrasse { Visit }

pub const lifespan = 1000 * ticks_per_second
pub const farewell_ticks = 7 * ticks_per_second
pub const hatching_ticks = 6 * ticks_per_second

const fry_size = 250
const most_fish = 84
const spawning_interval = 3 * ticks_per_second

pub data Egg { at: Vec2, hatches_at: Int }

// She has gone, or is slipping away and is in no group and no net.
pub spec fn has_left(world: World, id: FishId) -> Bool {
  is_going = world.wrasses.get(id)?.errand is some(:departing(_))
    and world.society.fish.get(id)?.place == :adrift
  id < world.society.arrivals
    and world.net.held != id
    and (is_going or not world.society.fish.has(id))
}

pub fn pass(edit world: World) {
  claim keeps_promises(old world, world)

  if world.now % spawning_interval == 0 and has_food_to_spare(world) { court(edit world) }
  if world.eggs.first() is some(egg) and egg.hatches_at <= world.now { hatch(edit world) }
  for id in world.wrasses.keys() {
    wrasse = world.wrasses[id]
    if world.now >= wrasse.departs_at and wrasse.errand is :grazing | :wandering(_) {
      retire(edit world, id)
    }
  }
}

// More coral feeds more fish.
fn has_food_to_spare(world: World) -> Bool {
  room = min(10 + world.society.corals.sum(coral => coral.richness), most_fish)
  world.society.population() + world.eggs.size < room
}

// A male and his largest female rush upward together, if he can spare the time from his rounds.
fn court(edit world: World) {
  claim keeps_promises(old world, world)

  reef = world.lagoon.reefs[world.luck.below(world.lagoon.reefs.size)]
  present = world.present_at(reef.id)
  [male, female, ..] = present else return
  is_ready = male.sex == :male and female.sex == :female and female.size >= fish.mature_size
  is_busy = present.any(one => world.wrasses[one.id].errand != :grazing)
    or present[1..].any(one => one.unchallenged > fish.long_enough / 3)
  if not is_ready or is_busy { return }

  between = world.wrasses[male.id].body.at.mix(world.wrasses[female.id].body.at, 0.5)
  peak = vec2(between.x, min(between.y - 10, reef.middle().y - reef.range() * 0.6))
  world.wrasses[male.id].errand = :spawning(peak)
  world.wrasses[female.id].errand = :spawning(peak)
}

pub fn rush(edit world: World, id: FishId, peak: Vec2) {
  edit wrasse = world.wrasses[id]
  wrasse.body.aim(peak, dash * 1.3)
  if not wrasse.body.is_near(peak, 3.5) { return }

  wrasse.errand = :grazing
  if world.society.fish[id].sex == :female {
    world.eggs.push(Egg { at: peak, hatches_at: world.now + hatching_ticks })
  }
}

fn hatch(edit world: World) {
  claim keeps_promises(old world, world)

  egg = world.eggs.remove(0)
  temper = Temper.all[world.luck.below(Temper.all.size)]
  id = world.add_fish(fry_size, egg.at, temper)
  world.wrasses[id].errand = :visiting(Visit { reef: world.lagoon.nearest_reef(egg.at).id })
  world.record(:hatched(id))
}

fn retire(edit world: World, id: FishId) {
  // Nobody begins to slip away twice, or from the net.
  proved require world.wrasses[id].errand is :grazing | :wandering(_)

  // It's only tested that a fish with such an errand isn't the one that the net holds.
  claim world.net.held == id or has_left(world, id)
  claim credits_heads(old world, world, :nature)
  claim keeps_promises(old world, world)

  home = world.society.fish[id].group()
  credit.relocate(edit world, id, :adrift, :nature)
  world.wrasses[id].errand = :departing(world.now + farewell_ticks)
  world.record(:departed(id, home))
  if home is some(reef) { cascade.stir(edit world, reef, :nature) }
}

// An old fish swims off toward the open sea, and fades from sight.
pub fn slip_away(edit world: World, id: FishId, gone_at: Int) {
  proved require world.wrasses[id].errand is :departing(_)
  require world.society.fish[id].group() is none
  claim keeps_promises(old world, world)

  if world.now >= gone_at { return world.remove_fish(id) }
  edit body = world.wrasses[id].body
  body.aim(body.at + vec2(F32(8).copysign(body.facing), -6), dawdle)
}
