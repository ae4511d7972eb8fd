// A historian, who works out what each event goes back to by README's rules, and checks the journal
// against that. She keeps her own roll of the groups, and calls none of the code that she checks.
// She numbers the viewer's moves from 1, and has none for what goes back to no move. She also
// writes her own story of each move.
import ../page/words
import ../rules/fish { FishId, ReefId, Sex }
import ./cascade { Urge }
import ./credit { Cause }
import ./ending
import ./homecoming { Verdict }
import ./journal { Entry, Places, Tally }
import ./story { Step }
import ./world { World }

// A move, and the nearest step of its story, which is 0 if there's none.
data Source { move: Int, step: Int = 0 }

data Account { began_at: Int, steps: List<Step> = [], stays: Int = 0, ended_at: Int? = none }

data Netting { who: FishId, from: ReefId?, is_let_go: Bool = false, is_put_back: Bool = false }

// `source` is what her being in that group, or in none, goes back to.
data Member { group: ReefId?, sex: Sex, size: Int, source: Source? = none }

data Head { id: FishId, source: Source? }

// Something that may send a scout to look, or that has.
data Prompt { reef: ReefId, link: Int, source: Source? }
data Scout { urge: Urge, home: ReefId, source: Source? }

// `comings` has a fish each time that she joins a group. `moves` is how many the viewer has begun.
// `seen` has each kind of event that she has checked, and `verdicts` each answer about putting
// back.
pub data Historian {
  roll: Map<FishId, Member> = Map(),
  comings: List<FishId> = [],
  heads: Map<ReefId, Head> = Map(),
  scouts: Map<FishId, Scout> = Map(),
  prompts: List<Prompt> = [],
  lines_read: Int = 0,
  moves: Int = 0,
  pressing: Int? = none,
  accounts: Map<Int, Account> = Map(),
  nettings: Map<Int, Netting> = Map(),
  tally: Tally = Tally {},
  seen: Set<Text> = Set(),
  verdicts: Set<Verdict> = Set(),
}

// Half a tick is let pass, so that each later step has just one in it.
pub fn Historian.new(edit world: World) -> Historian {
  var historian = Historian {}
  for id, one in world.society.fish {
    historian.roll[id] = Member { group: one.group(), sex: one.sex, size: one.size }
  }

  historian.find_heads(none)
  historian.watch(edit world, seconds: 0.05)
  historian
}

// Runs the world for one tick.
pub fn Historian.watch(edit self, edit world: World, seconds: F32 = 0.1) {
  corals = copy world.society.corals
  world.step(seconds)
  for reef, coral in corals {
    if world.society.corals[reef].richness != coral.richness {
      @prompts.push(Prompt { reef, link: 0, source: none })
    }
  }

  @catch_up(world, none)
}

// Follows something that the viewer does as part of the move with this number.
pub fn Historian.allow(edit self, edit world: World, move: Int, deed: fn(edit World)) {
  corals = copy world.society.corals
  deed(edit world)
  if world.society.corals != corals { @pressing = move }
  if move > @moves {
    (@moves, @tally) = (move, Tally {})
    @accounts[move] = Account { began_at: world.now }
  }

  source = Source { move }
  for reef in world.lagoon.reefs { @prompts.push(Prompt { reef: reef.id, link: 0, source }) }
  @catch_up(world, source)
}

// The viewer lifts the press that's held, if there is one.
pub fn Historian.allow_lift(edit self, edit world: World) {
  world.journal.lift_press()
  @pressing = none
  @catch_up(world, none)
}

// The viewer tries to put back the fish of this move, whether or not that's allowed.
pub fn Historian.allow_put_back(edit self, edit world: World, move: Int) {
  (verdict, lines_read) = (@verdict_on(world, move), @lines_read)
  expect homecoming.offer_of(world, move)?.verdict == verdict
  if verdict is some(given) { @verdicts.add(given) }

  homecoming.put_back(edit world, move)
  @catch_up(world, Source { move })
  expect @lines_read == lines_read + (if verdict is some(:ready(_)) { 1 } else { 0 })
}

fn Historian.verdict_on(self, world: World, move: Int) -> Verdict? {
  netting = try @nettings.get(move)
  if move <= @moves - 8 or not netting.is_let_go { return none }
  reef = netting.from else return :had_no_group
  if netting.is_put_back { return :done_once }
  match world.wrasses.get(netting.who)?.errand {
    none => :gone
    some(:departing(_)) => :slipping_away
    some(:held) => :in_net
    _ if @roll[netting.who].group == reef => :there_already(reef)
    _ if @accounts[move].ended_at is not none => :story_over
    else => :ready(reef)
  }
}

fn agrees(cause: Cause, source: Source?) -> Bool {
  if cause is :viewer(made) {
    source == Source { move: made.move, step: made.step }
  } else {
    source is none
  }
}

fn Historian.catch_up(edit self, world: World, deed: Source?) {
  for entry in world.journal.entries {
    if entry.number <= @lines_read { continue }
    @lines_read = entry.number

    // In a tick, the fish feed before any of them arrives.
    if entry.news is :transferred(_, _, _, _) | :settled(_, _) { @weigh(world) }
    source = @follow(world, entry, deed)
    if not agrees(entry.cause, source) {
      panic("{words.headline(world, entry.news)} That goes back to {@name_of(source)}.")
    }

    if source?.move == @moves and entry.news is :transferred(_, _, _, _) { @tally.transfers += 1 }
    if source?.move == @moves and entry.news is :began_changing(_, _) { @tally.changes += 1 }
  }

  expect world.journal.tally == (if @moves == 0 { none } else { some(@tally) })
  @weigh(world)
  @follow_scouts(world)
  @check_stories(world)

  // So the journal has told of each change of group.
  expect @roll.all((id, one) => one.group == world.society.fish.get(id)?.group())
}

// Returns what it goes back to.
fn Historian.follow(edit self, world: World, entry: Entry, deed: Source?) -> Source? {
  match entry.news {
    :transferred(who, from, to, places) => {
      scout = copy @scouts.get(who)
      expect scout is none or scout?.urge.reef == to.reef
      expect @roll[who].group == from.reef
      (source, place_left) = (scout?.source, @place_of(who))
      step = @note("transfer", entry, who, source)
      _ = @regroup(who, to.reef, step)
      expect places == Places { from: place_left, to: @place_of(who) }
      if edit @scouts.get(who) is some(sent) { sent.source = step }
      source
    }
    :settled(who, reef) => {
      source = @roll[who].source
      step = @note("settling", entry, who, source)
      @prompts.push(Prompt { reef, link: 0, source: @regroup(who, reef, step) })
      source
    }
    :began_changing(who, reef) => {
      expect @heads[reef].id == who
      @roll[who].sex = :changing(0)
      source = @heads[reef].source
      _ = @note("change", entry, who, source)
      source
    }
    :became_male(who) => {
      @roll[who].sex = :male
      @find_heads(none)
      none
    }
    :driven_off(who, by, _) => {
      last = @comings.last_where(id => id == who or id == by)
      source = if last is some(id) { @roll[id].source } else { none }
      _ = @regroup(who, none, @note("eviction", entry, who, source))
      source
    }
    :netted(who, _) => {
      @nettings[@moves] = Netting { who, from: @roll[who].group }
      @regroup(who, none, deed)
    }
    :released(who, reef) => {
      @nettings[deed?.move else panic("no move let her go")].is_let_go = true
      @regroup(who, reef, deed)
    }
    :put_back(who, reef) => {
      edit netting = @nettings[deed?.move else panic("no move put her back")]
      expect netting == Netting { who, from: reef, is_let_go: true, is_put_back: false }
      netting.is_put_back = true
      step = @note("putting back", entry, who, deed)
      for stirred in [@roll[who].group else reef, reef] {
        @prompts.push(Prompt { reef: stirred, link: 0, source: step })
      }

      _ = @regroup(who, reef, step)
      deed
    }
    :hatched(who) => {
      @roll[who] = Member { group: none, sex: :female, size: world.society.fish[who].size }
      none
    }
    :departed(who, from) => {
      if from is some(reef) { @prompts.push(Prompt { reef, link: 0, source: none }) }
      @regroup(who, none, none)
    }
    :planted(_) | :enriched(_) => deed
  }
}

// Writes the event down as a step, if it goes back to a listed move, and returns that step.
fn Historian.note(edit self, kind: Str, entry: Entry, who: FishId, source: Source?) -> Source? {
  @seen.add("{kind}: {@name_of(source)}")
  Source { move, step } = try source
  if move <= @moves - 8 { return source }
  if step > 0 { @seen.add("{kind} after a step") }
  expect @accounts[move].ended_at is none
  edit steps = @accounts[move].steps
  steps.push(Step { at: entry.at, who, news: entry.news, after: step })
  Source { move, step: steps.size }
}

fn Historian.check_stories(edit self, world: World) {
  expect world.journal.stories.size == min(@moves, 8)
  for move in max(@moves - 7, 1)..=@moves {
    (told, awaited) = (world.journal.stories[move], @awaited(world, move))
    edit account = @accounts[move]
    expect told.steps == account.steps
    expect told.began_at == account.began_at and told.stays == account.stays

    waits = ending.waits(world, move)
    expect waits.map(wait => wait.who).sorted() == awaited.keys().sorted()
    for wait in waits {
      expect awaited[wait.who].has(wait.why)
      @seen.add("waiting: {wait.why.name}")
    }

    // Once it's over, it stays that way.
    is_over = awaited.is_empty() and @pressing != move
    expect is_over or account.ended_at is none
    if is_over and account.ended_at is none { account.ended_at = world.now }
    expect ending.end_of(world, move) == account.ended_at
  }
}

// Each fish that a story is waiting for, with all the reasons that it could give.
fn Historian.awaited(self, world: World, move: Int) -> Map<FishId, List<ending.Reason>> {
  var found = Map<FishId, List<ending.Reason>>()
  for id, one in @roll {
    if one.source?.move != move { continue }
    if one.group is none {
      found.get_or_insert(id, []).push(if world.net.held == id { :in_net } else { :adrift })
    } else if one.sex != :female {
      for other_id, other in @roll {
        if other_id == id or other.group != one.group or other.sex == :female { continue }
        if @comings.last_where(comer => comer == id or comer == other_id) != id { continue }
        found.get_or_insert(id, [])
          .push(if other.sex == :male { :with_male } else { :with_changing })
      }
    }
  }

  for _, head in @heads {
    if head.source?.move == move and @roll[head.id].sex == :female {
      found.get_or_insert(head.id, []).push(:yet_to_change)
    }
  }

  for id, scout in @scouts {
    can_go = @roll[id].sex == :female and world.wrasses[id].errand is not :homing(_) | :departing(_)
    if scout.source?.move == move and can_go { found.get_or_insert(id, []).push(:sent_to_look) }
  }

  found
}

fn Historian.name_of(self, source: Source?) -> Str {
  if source is none {
    "no move"
  } else if source?.move == @moves {
    "the latest"
  } else {
    "an earlier one"
  }
}

fn Historian.regroup(edit self, id: FishId, group: ReefId?, source: Source?) -> Source? {
  @roll[id] = Member { ..@roll[id], group, source }
  if group is not none { @comings.push(id) }
  @find_heads(source)
  source
}

fn Historian.weigh(edit self, world: World) {
  @roll.retain((id, _) => world.society.fish.has(id))
  for id, edit one in @roll { one.size = world.society.fish[id].size }
  @find_heads(none)
}

table standing(sex: Sex) -> Int {
  :female      => 0
  :changing(_) => 1
  :male        => 2
}

fn Historian.rank_of(self, id: FishId) -> (Int, Int, Int) {
  (standing(@roll[id].sex), @roll[id].size, -id)
}

fn Historian.place_of(self, id: FishId) -> Int {
  @roll.count((other, one) => one.group == @roll[id].group and @rank_of(other) >= @rank_of(id))
}

// Whoever has just come to the head of a group owes it to this source.
fn Historian.find_heads(edit self, source: Source?) {
  var heads = Map<ReefId, Head>()
  for id in @roll.keys().sorted_by(id => @rank_of(id)) {
    if @roll[id].group is some(reef) { heads[reef] = Head { id, source } }
  }

  for reef, edit head in heads {
    if @heads.get(reef) is some(was) and was.id == head.id { head = was }
  }

  @heads = heads
}

// A scout who is done passes her errand on, at one end of her journey or the other.
fn Historian.follow_scouts(edit self, world: World) {
  for id, scout in copy @scouts {
    if world.wrasses.get(id)?.urge == scout.urge { continue }
    _ = @scouts.swap_remove(id)
    has_stayed = world.wrasses.get(id)?.errand == :homing(scout.home)
    if has_stayed and scout.source is some(source) { @accounts[source.move].stays += 1 }
    for reef in [scout.urge.reef, scout.home] {
      @prompts.push(Prompt { reef, link: scout.urge.link + 1, source: scout.source })
    }
  }

  for id, wrasse in world.wrasses {
    urge = wrasse.urge else continue
    if @scouts.has(id) { continue }
    :home(home) = world.society.fish[id].place else panic("she was sent while she was away")
    prompt = @prompts.first_where(
      one => one.reef == urge.stirred and one.link == urge.link and agrees(urge.cause, one.source)
    ) else panic("nothing sent her to look for the reason that she has")
    expect urge.link < (if prompt.source is none { 2 } else { 16 })
    @scouts[id] = Scout { urge, home, source: prompt.source }
  }

  @prompts.clear()
}
