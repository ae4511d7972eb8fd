// A historian, who works out what each event goes back to by README's rules, and checks the journal
// against that. She keeps her own roll of the groups, and calls none of the code that she checks.
// She numbers the viewer's moves from 1, and has none for what goes back to no move.
import ../page/words
import ../rules/fish { FishId, ReefId, Sex }
import ./cascade { Cause, Urge }
import ./journal { Entry, Tally }
import ./world { World }

// `move` is what her being in that group, or in none, goes back to.
data Member { group: ReefId?, sex: Sex, size: Int, move: Int? = none }

data Head { id: FishId, move: Int? }

// Something that may send a scout to look, or that has.
data Prompt { reef: ReefId, link: Int, move: Int? }
data Scout { urge: Urge, home: ReefId, move: Int? }

// `comings` has a fish each time that she joins a group. `moves` is how many the viewer has begun.
// `seen` has each kind of event that she has checked.
pub data Historian {
  roll: Map<FishId, Member> = Map(),
  comings: List<FishId> = [],
  heads: Map<ReefId, Head> = Map(),
  scouts: Map<FishId, Scout> = Map(),
  prompts: List<Prompt> = [],
  lines_read: Int = 0,
  moves: Int = 0,
  tally: Tally = Tally {},
  seen: Set<Text> = Set(),
}

// Half a tick is let pass, so that each later step has just one in it.
pub fn Historian.new(edit world: World) -> Historian {
  var historian = Historian {}
  for id, one in world.society.fish {
    historian.roll[id] = Member { group: one.group(), sex: one.sex, size: one.size }
  }

  historian.find_heads(none)
  historian.watch(edit world, seconds: 0.05)
  historian
}

// Runs the world for one tick.
pub fn Historian.watch(edit self, edit world: World, seconds: F32 = 0.1) {
  corals = copy world.society.corals
  world.step(seconds)
  for reef, coral in corals {
    if world.society.corals[reef].richness != coral.richness {
      @prompts.push(Prompt { reef, link: 0, move: none })
    }
  }

  @catch_up(world, none)
}

// Follows something that the viewer does as part of the move with this number.
pub fn Historian.allow(edit self, edit world: World, move: Int, deed: fn(edit World)) {
  deed(edit world)
  if move > @moves { (@moves, @tally) = (move, Tally {}) }
  for reef in world.lagoon.reefs { @prompts.push(Prompt { reef: reef.id, link: 0, move }) }
  @catch_up(world, move)
}

fn agrees(cause: Cause, move: Int?) -> Bool {
  if cause is :viewer(made) { move == made.number } else { move is none }
}

fn Historian.catch_up(edit self, world: World, deed: Int?) {
  for entry in world.journal.entries {
    if entry.number <= @lines_read { continue }
    @lines_read = entry.number

    // In a tick, the fish feed before any of them arrives.
    if entry.news is :transferred(_, _, _) | :settled(_, _) { @weigh(world) }
    move = @follow(world, entry, deed)
    if not agrees(entry.cause, move) {
      panic("{words.headline(world, entry.news)} That goes back to {@name_of(move)}.")
    }

    if move == @moves and entry.news is :transferred(_, _, _) { @tally.transfers += 1 }
    if move == @moves and entry.news is :began_changing(_, _) { @tally.changes += 1 }
  }

  expect world.journal.tally == (if @moves == 0 { none } else { some(@tally) })
  @weigh(world)
  @follow_scouts(world)

  // So the journal has told of each change of group.
  expect @roll.all((id, one) => one.group == world.society.fish.get(id)?.group())
}

// Returns what it goes back to.
fn Historian.follow(edit self, world: World, entry: Entry, deed: Int?) -> Int? {
  match entry.news {
    :transferred(who, _, to) => {
      scout = @scouts.get(who)
      expect scout is none or scout?.urge.reef == to.reef
      @note("transfer", @regroup(who, to.reef, scout?.move))
    }
    :settled(who, reef) => {
      move = @regroup(who, reef, @roll[who].move)
      @prompts.push(Prompt { reef, link: 0, move })
      @note("settling", move)
    }
    :began_changing(who, reef) => {
      expect @heads[reef].id == who
      @roll[who].sex = :changing(0)
      @note("change", @heads[reef].move)
    }
    :became_male(who) => {
      @roll[who].sex = :male
      @find_heads(none)
      none
    }
    :driven_off(who, by, _) => {
      last = @comings.last_where(id => id == who or id == by)
      @note("eviction", @regroup(who, none, if last is some(id) { @roll[id].move } else { none }))
    }
    :netted(who, _) => @regroup(who, none, deed)
    :released(who, reef) => @regroup(who, reef, deed)
    :hatched(who) => {
      @roll[who] = Member { group: none, sex: :female, size: world.society.fish[who].size }
      none
    }
    :departed(who, from) => {
      if from is some(reef) { @prompts.push(Prompt { reef, link: 0, move: none }) }
      @regroup(who, none, none)
    }
    :planted(_) | :enriched(_) => deed
  }
}

fn Historian.note(edit self, kind: Str, move: Int?) -> Int? {
  @seen.add("{kind}: {@name_of(move)}")
  move
}

fn Historian.name_of(self, move: Int?) -> Str {
  if move is none { "no move" } else if move == @moves { "the latest" } else { "an earlier one" }
}

fn Historian.regroup(edit self, id: FishId, group: ReefId?, move: Int?) -> Int? {
  @roll[id] = Member { ..@roll[id], group, move }
  if group is not none { @comings.push(id) }
  @find_heads(move)
  move
}

fn Historian.weigh(edit self, world: World) {
  @roll.retain((id, _) => world.society.fish.has(id))
  for id, edit one in @roll { one.size = world.society.fish[id].size }
  @find_heads(none)
}

table standing(sex: Sex) -> Int {
  :female      => 0
  :changing(_) => 1
  :male        => 2
}

// Whoever has just come to the head of a group owes it to this move.
fn Historian.find_heads(edit self, move: Int?) {
  var heads = Map<ReefId, Head>()
  for id in @roll.keys().sorted_by(id => (standing(@roll[id].sex), @roll[id].size, -id)) {
    if @roll[id].group is some(reef) { heads[reef] = Head { id, move } }
  }

  for reef, edit head in heads {
    if @heads.get(reef) is some(was) and was.id == head.id { head = was }
  }

  @heads = heads
}

// A scout who is done passes her errand on, at one end of her journey or the other.
fn Historian.follow_scouts(edit self, world: World) {
  for id, scout in copy @scouts {
    if world.wrasses.get(id)?.urge == scout.urge { continue }
    _ = @scouts.swap_remove(id)
    for reef in [scout.urge.reef, scout.home] {
      @prompts.push(Prompt { reef, link: scout.urge.link + 1, move: scout.move })
    }
  }

  for id, wrasse in world.wrasses {
    urge = wrasse.urge else continue
    if @scouts.has(id) { continue }
    :home(home) = world.society.fish[id].place else panic("she was sent while she was away")
    prompt = @prompts.first_where(
      one => one.reef == urge.stirred and one.link == urge.link and agrees(urge.cause, one.move)
    ) else panic("nothing sent her to look for the reason that she has")
    expect urge.link < (if prompt.move is none { 2 } else { 16 })
    @scouts[id] = Scout { urge, home, move: prompt.move }
  }

  @prompts.clear()
}
