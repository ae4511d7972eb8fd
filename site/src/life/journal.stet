// A short record of what has happened lately, for the page to tell and to draw.
import ../rules/choice { Prospect }
import ../rules/fish { FishId, ReefId }
import ./cascade { Cause }

// A reef, as one fish found it.
pub data Known { reef: ReefId, prospect: Prospect }

pub type News =
  | transferred(who: FishId, from: Known, to: Known)
  | settled(who: FishId, reef: ReefId)
  | began_changing(who: FishId, reef: ReefId)
  | became_male(who: FishId)
  | driven_off(who: FishId, by: FishId, reef: ReefId)
  | netted(who: FishId, from: ReefId?)
  | released(who: FishId, on: ReefId?)
  | hatched(who: FishId)
  | departed(who: FishId, from: ReefId?)
  | planted(ReefId)
  | enriched(ReefId)

// `at` is a tick.
pub data Entry { number: Int, at: Int, news: News, cause: Cause }

// One netting together with its letting go, or one press that grows coral. They're numbered from 1.
// Only the journal can make one, so nothing can go back to a move that was never made.
pub type Move { pub readonly number: Int }

// The transfers and changes of sex that go back to the viewer's latest move.
pub data Tally { transfers: Int = 0, changes: Int = 0 }

const entries_kept = 24

// `moves` is how many the viewer has begun.
pub type Journal {
  pub readonly entries: List<Entry> = [],
  pub readonly moves: Size = 0,
  pub readonly tally: Tally? = none,
}
  claim (@tally is none) == (@moves == 0)

pub fn Journal.new() -> Journal { Journal {} }

pub spec fn Journal.is_latest(self, cause: Cause) -> Bool {
  cause is :viewer(move) and move.number == @moves
}

// There has been one more move, and nothing has come of it yet.
pub spec fn has_begun_move(before: Journal, after: Journal) -> Bool {
  after.moves == before.moves + 1 and after.tally == Tally { transfers: 0, changes: 0 }
}

pub spec fn keeps_tally(before: Journal, after: Journal) -> Bool {
  after.moves == before.moves and after.tally == before.tally
}

pub fn Journal.begin_move(edit self) -> Cause {
  claim has_begun_move(old self, self) and @is_latest(result)

  @moves += 1
  @tally = Tally {}
  :viewer(Move { number: @moves })
}

// A press that's held while New lagoon is chosen is the first move in that one.
pub fn Journal.resume_move(edit self) -> Cause {
  claim @is_latest(result)
  claim if old @moves == 0 { has_begun_move(old self, self) } else { identical(self, old self) }

  if @moves == 0 { @begin_move() } else { :viewer(Move { number: @moves }) }
}

pub fn Journal.record(edit self, now: Int, news: News, cause: Cause) {
  // The tally goes up by one for a transfer or a change that goes back to the latest move, and
  // nothing else alters it.
  claim @moves == old @moves
  claim news is :transferred(_, _, _) | :began_changing(_, _) or keeps_tally(old self, self)
  claim if old @tally is some(was) {
    transfers = if @is_latest(cause) and news is :transferred(_, _, _) { 1 } else { 0 }
    changes = if @is_latest(cause) and news is :began_changing(_, _) { 1 } else { 0 }
    @tally?.transfers == was.transfers + transfers and @tally?.changes == was.changes + changes
  }

  if cause == :viewer(Move { number: @moves }) { @count(news) }

  // One long press enriches a reef many times over, which is only news once.
  if news is :enriched(reef) and @entries.last() is some(last) {
    if last.news == news or last.news == :planted(reef) { return }
  }

  number = (@entries.last()?.number else 0) + 1
  @entries.push(Entry { number, at: now, news, cause })
  if @entries.size > entries_kept { _ = @entries.remove(0) }
}

fn Journal.count(edit self, news: News) {
  if edit @tally is some(tally) {
    if news is :transferred(_, _, _) { tally.transfers += 1 }
    if news is :began_changing(_, _) { tally.changes += 1 }
  }
}
