import random { Rng }
import shading { Vec2 }
import ./growth
import ./historian { Historian }
import ./net
import ./trials { line_at }
import ./world { World }

// A lagoon, with someone making moves in it and a historian looking on.
data Outing { world: World, historian: Historian, luck: Rng }

fn Outing.new(seed: Int, is_tall: Bool) -> Outing {
  var world = World.new(seed, is_tall: is_tall)
  historian = Historian.new(edit world)
  Outing { world, historian, luck: random.new(seed + 1) }
}

fn Outing.watch(edit self, ticks: Int) {
  for _ in 0..ticks { @historian.watch(edit @world) }
}

// Half of these waits are over at once, as they are while the lagoon is paused.
fn Outing.linger(edit self, most_ticks: Int) {
  if @luck.below(2) == 0 { @watch(@luck.below(most_ticks)) }
}

fn Outing.somewhere(edit self) -> Vec2 {
  if @luck.below(3) == 0 { return @world.lagoon.random_place(edit @luck) }
  @world.lagoon.reefs[@luck.below(@world.lagoon.reefs.size)].at
}

// Now and then the viewer grows some reef while the fish is still in the net.
fn Outing.relocate_fish(edit self) {
  line = line_at(@world, @luck.below(@world.lagoon.reefs.size))
  anyone = @world.wrasses.key_at(@luck.below(@world.wrasses.size))
  id = line.get([0, 0, 1, 99][@luck.below(4)]) else anyone
  if @world.wrasses[id].errand is :departing(_) { return }

  (move, place) = (@historian.moves + 1, @somewhere())
  @historian.allow(edit @world, move, (edit world) => net.scoop(edit world, id))
  @linger(120)
  if @luck.below(8) == 0 { @grow_reef() }
  @world.net.hand = place
  net.carry(edit @world, 1)
  @historian.allow(edit @world, move, (edit world) => net.release(edit world))
}

fn Outing.grow_reef(edit self) {
  (move, place) = (@historian.moves + 1, @somewhere())
  for _ in 0..@luck.between(1, 4) {
    var trial = copy @world
    if not growth.tend(edit trial, place) { return }
    @historian.allow(edit @world, move, (edit world) => _ = growth.tend(edit world, place))
    growth.show(edit @world, 1)
    @linger(25)
  }
}

fn Outing.go_on_until(edit self, minutes: Int) {
  while @world.now < minutes * 600 {
    if @luck.below(4) == 0 { @grow_reef() } else { @relocate_fish() }
    @linger(500)
  }
}

test "in an hour of moves, each event goes back to what the rules say" {
  set_time_limit(240s)
  var outing = Outing.new(each(1, 2), each(false, true))
  outing.go_on_until(60)
  for kind in ["transfer", "change", "eviction", "settling"] {
    for whose in ["no move", "the latest", "an earlier one"] {
      expect outing.historian.seen.has("{kind}: {whose}")
    }
  }
}

test "in any new lagoon, each event goes back to what the rules say" (seed: u32, is_tall: Bool) {
  set_time_limit(240s)
  var outing = Outing.new(seed, is_tall)
  outing.go_on_until(1)
}
