import random { Rng }
import shading { Vec2, vec2 }
import ../rules/fish { FishId }
import ./ending
import ./growth
import ./historian { Historian }
import ./homecoming { Verdict }
import ./net
import ./trials { drag_to_reef, keep_everyone_home, line_at, run_until, stage_move }
import ./world { World }

// A lagoon, with someone making moves in it and a historian looking on.
data Outing { world: World, historian: Historian, luck: Rng, puts_back: Bool }

fn Outing.new(seed: Int, is_tall: Bool, puts_back: Bool = false) -> Outing {
  var world = World.new(seed, is_tall: is_tall)
  historian = Historian.new(edit world)
  Outing { world, historian, luck: random.new(seed + 1), puts_back }
}

fn Outing.watch(edit self, ticks: Int) {
  for _ in 0..ticks { @historian.watch(edit @world) }
}

// Half of these waits are over at once, as they are while the lagoon is paused.
fn Outing.linger(edit self, most_ticks: Int) {
  if @luck.below(2) == 0 { @watch(@luck.below(most_ticks)) }
}

fn Outing.somewhere(edit self) -> Vec2 {
  if @luck.below(3) == 0 { return @world.lagoon.random_place(edit @luck) }
  @world.lagoon.reefs[@luck.below(@world.lagoon.reefs.size)].at
}

// Now and then the viewer grows some reef while the fish is still in the net.
fn Outing.move_a_fish(edit self) {
  line = line_at(@world, @luck.below(@world.lagoon.reefs.size))
  anyone = @world.wrasses.key_at(@luck.below(@world.wrasses.size))
  id = line.get([0, 0, 1, 99][@luck.below(4)]) else anyone
  if @world.wrasses[id].errand is :departing(_) { return }

  (move, place) = (@historian.moves + 1, @somewhere())
  @historian.allow(edit @world, move, (edit world) => net.scoop(edit world, id))
  @linger(120)
  if @luck.below(8) == 0 { @grow_reef() }
  @think_again()
  @try_earlier_nettings(id)
  @world.net.hand = place
  net.carry(edit @world, 1)
  @historian.allow(edit @world, move, (edit world) => net.release(edit world))
}

fn Outing.grow_reef(edit self) {
  (move, place) = (@historian.moves + 1, @somewhere())
  for step in 0..@luck.between(1, 4) {
    var trial = copy @world
    if not growth.grow_reef(edit trial, place) { break }
    @historian.allow(
      edit @world,
      move,
      (edit world) => _ = growth.grow_reef(edit world, place, is_repeat: step > 0),
    )
    growth.show(edit @world, 1)
    @linger(25)
  }

  @historian.allow_lift(edit @world)
}

// Tries a few of the latest moves, and now and then one that's no longer listed.
fn Outing.think_again(edit self) {
  if not @puts_back { return }
  for _ in 0..@luck.below(4) {
    @historian.allow_put_back(edit @world, max(@historian.moves - @luck.below(10), 1))
  }
}

// She's in the net again, so no story can put her back. `think_again` seldom hits on one of hers.
fn Outing.try_earlier_nettings(edit self, id: FishId) {
  for move in @world.journal.stories.keys() {
    if homecoming.offer_of(@world, move)?.who == id { @historian.allow_put_back(edit @world, move) }
  }
}

fn Outing.go_on_until(edit self, minutes: Int) {
  while @world.now < minutes * 600 {
    if @luck.below(4) == 0 { @grow_reef() } else { @move_a_fish() }
    @linger(500)
    @think_again()
  }
}

test "in an hour of moves, each event goes back to what the rules say" {
  set_time_limit(240s)
  var outing = Outing.new(each(1, 2), each(false, true))
  outing.go_on_until(60)
  for kind in ["transfer", "change", "eviction", "settling"] {
    for whose in ["no move", "the latest", "an earlier one"] {
      // A second male only comes from the net, or after an eviction, so each one has a move behind
      // it.
      is_possible = kind != "eviction" or whose != "no move"
      expect outing.historian.seen.has("{kind}: {whose}") == is_possible
    }

    // Few evictions follow a step, so story.tests stages one.
    expect kind == "eviction" or outing.historian.seen.has("{kind} after a step")
  }

  for why in ending.Reason.all { expect outing.historian.seen.has("waiting: {why.name}") }
}

test "in an hour of second thoughts, a fish is put back just when and where the rules say" {
  set_time_limit(240s)
  var outing = Outing.new(3, each(false, true), puts_back: true)
  outing.go_on_until(60)

  // A fish takes only seven seconds to slip away, so homecoming.tests stages that.
  verdicts: List<Verdict> = [
    :ready(0), :had_no_group, :done_once, :gone, :in_net, :there_already(0), :story_over,
  ]
  for verdict in verdicts { expect outing.historian.verdicts.has(verdict) }

  for whose in ["the latest", "an earlier one"] {
    expect outing.historian.seen.has("putting back: {whose}")
  }
}

test "in any new lagoon, each event goes back to what the rules say" (seed: u32, is_tall: Bool) {
  set_time_limit(240s)
  var outing = Outing.new(seed, is_tall, puts_back: each(false, true))
  outing.go_on_until(1)
}

// Old age would make heads of its own.
fn keep_everyone_young(edit world: World) {
  for _, edit wrasse in world.wrasses { wrasse.departs_at = 99_999 }
}

// Waits for her to begin changing.
fn cause_of_change(edit world: World, id: FishId) -> Cause {
  expect run_until(edit world, 600, later => later.society.fish[id].sex != :female)
  entry = world.journal.entries.last_where(one => one.news is :began_changing(who, _) and who == id)
  entry?.cause else panic("the journal didn't tell of it")
}

test "a change goes back to the move that made her the head, even if she has to grow up first" {
  var world = World.new()

  // No hatchling who joins her has time to outgrow her.
  fry = world.add_fish(1500, world.lagoon.reefs[0].at, :steady)
  keep_everyone_home(edit world)
  keep_everyone_young(edit world)
  reef = world.add_reef(vec2(96, 100), 10)
  drag_to_reef(edit world, fry, reef)
  expect cause_of_change(edit world, fry) is :viewer(_) and world.now > 300
}

test "a female who outgrows the heir of a netted male changes by no move" {
  var world = World.new()
  keep_everyone_home(edit world)
  keep_everyone_young(edit world)
  [male, heir, second, ..] = line_at(world, 0) else panic("the group is too small")
  net.scoop(edit world, male)
  while world.society.fish[second].size < world.society.fish[heir].size + 500 {
    if world.society.corals[0].food == 0 { world.society.tick() }
    feed(edit world, second)
  }

  expect cause_of_change(edit world, second) == :nature
}

test "an eviction goes back to the male who came last, whether he wins or loses" {
  var world = World.new()
  (larger, smaller) = (line_at(world, 0)[0], line_at(world, 6)[0])
  (first, last) = each((larger, smaller), (smaller, larger))

  // Both come in the same tick, as they can while the lagoon is paused.
  reef = world.add_reef(vec2(96, 100), 2)
  (one, another) = (stage_move(edit world), stage_move(edit world))
  (first_cause, last_cause) = each((one, another), (one, Cause.nature), (Cause.nature, one))
  world.settle(first, reef, first_cause)
  world.settle(last, reef, last_cause)
  expect run_until(edit world, 30, later => later.society.fish[smaller].place == :adrift)
  expect world.journal.entries.any(
    entry => entry.news == :driven_off(smaller, larger, reef) and entry.cause == last_cause
  )
}
