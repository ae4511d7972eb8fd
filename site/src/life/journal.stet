// A short record of what has happened lately, and the stories of the viewer's latest moves, for the
// page to tell and to draw.
import ../rules/choice { Prospect }
import ../rules/fish { FishId, ReefId }
import ./credit { Cause }
import ./story { Deed, Step, Story }

// A reef, as one fish found it.
pub data Known { reef: ReefId, prospect: Prospect }

// Her true place in the queue that she left and in the one that she joined, where the head's is 1.
pub data Places { from: Size, to: Size }

pub type News =
  | transferred(who: FishId, from: Known, to: Known, places: Places)
  | settled(who: FishId, reef: ReefId)
  | began_changing(who: FishId, reef: ReefId)
  | became_male(who: FishId)
  | driven_off(who: FishId, by: FishId, reef: ReefId)
  | netted(who: FishId, from: ReefId?)
  | released(who: FishId, on: ReefId?)
  | put_back(who: FishId, reef: ReefId)
  | hatched(who: FishId)
  | departed(who: FishId, from: ReefId?)
  | planted(ReefId)
  | enriched(ReefId)

// `at` is a tick.
pub data Entry { number: Int, at: Int, news: News, cause: Cause }

// A move is one netting together with its letting go and any putting back, or one press that grows
// coral. They're numbered from 1. `step` is the nearest step of its story, or 0 for the move
// itself. Only the journal can make an Origin, so nothing can go back to a move that was never
// made.
pub type Origin { pub readonly move: Size, pub readonly step: Size = 0 }

// The transfers and changes of sex that go back to the viewer's latest move.
pub data Tally { transfers: Int = 0, changes: Int = 0 }

const entries_kept = 24
const stories_kept = 8

// `moves` is how many the viewer has begun, and each story is kept under its move's number.
// `is_pressed` means that the latest move is a press which hasn't been lifted.
pub type Journal {
  pub readonly entries: List<Entry> = [],
  pub readonly moves: Size = 0,
  pub readonly is_pressed: Bool = false,
  pub readonly tally: Tally? = none,
  pub readonly stories: Map<Size, Story> = Map(),
}
  claim (@tally is none) == (@moves == 0)
  claim @moves > 0 or not @is_pressed
  // The latest eight moves have stories, and no others do.
  claim every move in 1..=@moves { @moves - move >= 8 or @stories.has(move) }
  claim every move, _ in @stories { 0 < move <= @moves and @moves - move < 8 }
  // Only `record` adds a step to a story, and the time when one was over never changes.
  claim every method except [record, tell] { keeps_steps(old self, self) }
  claim every method {
    every move, was in old @stories {
      was.ended_at is none or not @stories.has(move) or @stories[move].ended_at == was.ended_at
    }
  }
  // Nor does whom a netting took, or from where.
  claim every method {
    every move, was in old @stories {
      every who: FishId, from: ReefId? {
        not @stories.has(move) or @stories[move].deed.took(who, from) == was.deed.took(who, from)
      }
    }
  }

pub fn Journal.new() -> Journal { Journal {} }

pub spec fn Journal.is_latest(self, cause: Cause) -> Bool {
  cause is :viewer(origin) and origin.move == @moves
}

// There has been one more move, and nothing has come of it yet.
pub spec fn has_begun_move(before: Journal, after: Journal) -> Bool {
  after.moves == before.moves + 1 and after.tally == Tally { transfers: 0, changes: 0 }
}

pub spec fn keeps_tally(before: Journal, after: Journal) -> Bool {
  after.moves == before.moves and after.tally == before.tally
}

pub spec fn keeps_steps(before: Journal, after: Journal) -> Bool {
  every move, told in after.stories {
    if before.stories.get(move) is some(was) { told.steps == was.steps } else { told.steps == [] }
  }
}

// A putting back has to go back to a listed move, whose story allows it.
pub spec fn Journal.allows(self, news: News, cause: Cause) -> Bool {
  news is not :put_back(_, _)
    or (cause.move() is some(move) and @stories.get(move) is some(told) and told.allows(news))
}

pub fn Journal.begin_move(edit self, now: Int, deed: Deed) -> Cause {
  claim has_begun_move(old self, self) and @is_latest(result)

  @moves += 1
  @is_pressed = deed is :planted(_) | :enriched(_)
  @tally = Tally {}
  @stories[@moves] = Story.new(deed, now)
  if @moves > stories_kept { @stories.swap_remove(@moves - stories_kept) }
  :viewer(Origin { move: @moves })
}

// A press that's held while New lagoon is chosen is the first move in that one.
pub fn Journal.resume_move(edit self, now: Int, deed: Deed) -> Cause {
  claim @is_latest(result)
  claim if old @is_pressed { identical(self, old self) } else { has_begun_move(old self, self) }

  if @is_pressed { :viewer(Origin { move: @moves }) } else { @begin_move(now, deed) }
}

pub fn Journal.recall_move(self, move: Size) -> Cause {
  proved require @stories.has(move)

  :viewer(Origin { move })
}

pub fn Journal.is_pressing(self, move: Size) -> Bool { @is_pressed and move == @moves }

pub fn Journal.lift_press(edit self) { @is_pressed = false }

// Returns the cause to give whatever comes of this news, which is its own step if it's one.
pub fn Journal.record(edit self, now: Int, news: News, cause: Cause) -> ignorable Cause {
  proved require @allows(news, cause)

  // The tally goes up by one for a transfer or a change that goes back to the latest move, and
  // nothing else alters it.
  claim @moves == old @moves
  claim news is :transferred(_, _, _, _) | :began_changing(_, _) or keeps_tally(old self, self)
  claim if old @tally is some(was) {
    transfers = if @is_latest(cause) and news is :transferred(_, _, _, _) { 1 } else { 0 }
    changes = if @is_latest(cause) and news is :began_changing(_, _) { 1 } else { 0 }
    @tally?.transfers == was.transfers + transfers and @tally?.changes == was.changes + changes
  }

  // A transfer, change, eviction, settling or putting back is one more step of the story that it
  // goes back to, after the step that set it off. Other stories are left alone, and other news is
  // never a step.
  claim result.move() == cause.move() and @is_pressed == old @is_pressed
  claim every move, told in @stories {
    was = (old @stories)[move]
    if cause is :viewer(origin) and origin.move == move and story.subject_of(news) is some(who) {
      told.steps == was.steps + [Step { at: now, who, news, after: origin.step }]
        and result == :viewer(Origin { move, step: told.steps.size })
    } else {
      told.steps == was.steps
    }
  }

  if cause is :viewer(origin) and origin.move == @moves { @count(news) }
  @add_entry(now, news, cause)
  if cause is :viewer(origin) { :viewer(@tell(now, news, origin)) } else { :nature }
}

fn Journal.add_entry(edit self, now: Int, news: News, cause: Cause) {
  // One long press enriches a reef many times over, which is only news once.
  if news is :enriched(reef) and @entries.last() is some(last) {
    if last.news == news or last.news == :planted(reef) { return }
  }

  number = (@entries.last()?.number else 0) + 1
  @entries.push(Entry { number, at: now, news, cause })
  if @entries.size > entries_kept { _ = @entries.remove(0) }
}

fn Journal.count(edit self, news: News) {
  if edit @tally is some(tally) {
    if news is :transferred(_, _, _, _) { tally.transfers += 1 }
    if news is :began_changing(_, _) { tally.changes += 1 }
  }
}

fn Journal.tell(edit self, now: Int, news: News, origin: Origin) -> Origin {
  proved require @allows(news, :viewer(origin))

  if edit @stories.get(origin.move) is some(told) {
    if news is :released(_, on) { told.let_go(on) }
    if story.subject_of(news) is some(who) {
      return Origin { ..origin, step: told.add(Step { at: now, who, news, after: origin.step }) }
    }
  }

  origin
}

// A scout who stays put isn't news, but her move's story counts her.
pub fn Journal.count_stay(edit self, cause: Cause) {
  :viewer(origin) = cause else return
  if edit @stories.get(origin.move) is some(told) { told.count_stay() }
}

pub fn Journal.end_story(edit self, move: Size, at: Int) { @stories[move].end(at) }
