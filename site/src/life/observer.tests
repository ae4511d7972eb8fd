// A naturalist with a stopwatch, who checks the brief's rules at every tick from what can be seen
// in the water. She has her own numbers, and calls none of the code that she checks.
import shading { Vec2 }
import ../rules/fish { Fish, FishId, Place }
import ./world { World }
import ./wrasse { Errand }

// `waits` is how many ticks each female has spent at home since she was held back. `changes` counts
// those that have begun. `farewells` has the tick when each fish who began to slip away is to be
// gone.
pub data Observer { waits: Map<FishId, Int>, changes: Int = 0, farewells: Map<FishId, Int> = Map() }

data Sighting { fish: Fish, at: Vec2, morsel: Vec2, errand: Errand, departs_at: Int }

// Half a tick is let pass, so that each later step has just one in it.
pub fn Observer.new(edit world: World) -> Observer {
  world.step(0.05)
  Observer { waits: Map.of(world.society.fish.values(), one => (one.id, one.unchallenged)) }
}

// Runs the world for one tick.
pub fn Observer.watch(edit self, edit world: World) {
  (before, eggs, now) = (look(world), copy world.eggs, world.now)
  world.step(0.1)
  expect world.now == now + 1

  for seen in before {
    if world.society.fish.get(seen.fish.id) is some(one) {
      if seen.fish.sex == :female { @check_wait(before, seen, one) }
      check_growth(world, seen, one)
    } else {
      expect seen.errand is :departing(_) and now > seen.departs_at
    }
  }

  newcomers =
    world.society.fish.values().filter(one => not before.any(seen => seen.fish.id == one.id))
  expect newcomers.size == eggs.count(egg => egg.hatches_at <= world.now)
  expect newcomers.all(one => one.size == 250 and one.sex == :female)
  check_errands(world)
  @check_farewells(world)
}

// Checks one move of the viewer's, which takes no time.
pub fn Observer.allow(edit self, edit world: World, move: fn(edit World)) {
  (before, held) = (copy world.society.fish, world.net.held)
  lines = world.journal.entries.last()?.number else 0
  move(edit world)
  expect world.society.fish.size == before.size
  for id, was in before {
    one = world.society.fish[id]
    expect one.size == was.size and one.sex == was.sex
    is_put_back = world.journal.entries.last() is some(line)
      and line.number > lines
      and line.news is :put_back(who, _)
      and who == id
    if is_put_back or (held == id) != (world.net.held == id) {
      @waits[id] = 0
    } else {
      expect one == was
    }
  }

  check_errands(world)
  @check_farewells(world)
}

fn look(world: World) -> List<Sighting> {
  world.wrasses.map((id, one) => Sighting {
    fish: world.society.fish[id],
    at: one.body.at,
    morsel: one.morsel,
    errand: one.errand,
    departs_at: one.departs_at,
  })
}

fn is_senior(other: Fish, female: Fish) -> Bool {
  other.sex != :female or (other.size, female.id) > (female.size, other.id)
}

fn Observer.check_wait(edit self, before: [Sighting], seen: Sighting, later: Fish) {
  (id, female) = (seen.fish.id, seen.fish)
  var wait = 0, is_leading = true
  if female.place is :home(reef) {
    wait = @waits.get(id) else 0
    for other in before {
      if other.fish.place != :home(reef) and other.fish.place != :scouting(reef) { continue }
      if not is_senior(other.fish, female) { continue }
      if (other.at - seen.at).length_squared() < 49 { wait = 0 }
      is_leading = false
    }

    wait += 1
  }

  expect (later.sex != :female) == (is_leading and wait >= 80 and female.size >= 2500)
  if later.sex != :female { @changes += 1 }

  @waits[id] = if later.place == female.place { wait } else { 0 }
  expect later.unchallenged == @waits[id]
}

// She grows by one mouthful at most, and only when she has reached a morsel on her own reef.
fn check_growth(world: World, seen: Sighting, later: Fish) {
  growth = later.size - seen.fish.size
  if growth == 0 { return }
  :home(reef) = seen.fish.place else panic("she ate away from home")
  expect 0 < growth <= 12 + 8 * world.society.corals[reef].richness
  expect seen.errand == :grazing and (seen.morsel - seen.at).length() < 2.51
  expect (seen.at - world.lagoon.reefs[reef].at).length() < 31
}

// Once a fish has begun to slip away, she does nothing else until she's gone.
fn Observer.check_farewells(edit self, world: World) {
  for id, one in world.wrasses {
    if @farewells.get(id) is some(gone_at) {
      expect one.errand == :departing(gone_at) and world.now < gone_at
    } else if one.errand is :departing(gone_at) {
      @farewells[id] = gone_at
    }
  }
}

// What a fish is doing fits where the society says that she is.
table fits(errand: Errand, place: Place) -> Bool {
  :grazing or :spawning(_)       | :home(_)                => true
  :visiting(_) or :homing(_)     | :scouting(_) or :adrift => true
  :wandering(_) or :departing(_) | :adrift                 => true
  :held                          | :netted                 => true
  _                              | _                       => false
}

fn check_errands(world: World) {
  expect world.wrasses.size == world.society.fish.size
  for id, one in world.society.fish {
    expect fits(world.wrasses[id].errand, one.place)
    expect (one.place == :netted) == (world.net.held == id)
  }
}
