// A short record of what has happened lately, for the page to tell and to draw.
import ../rules/choice { Prospect }
import ../rules/fish { FishId, ReefId }
import ./cascade { Cause }

// A reef, as one fish found it.
pub data Known { reef: ReefId, prospect: Prospect }

pub type News =
  | transferred(who: FishId, from: Known, to: Known)
  | settled(who: FishId, reef: ReefId)
  | began_changing(who: FishId, reef: ReefId)
  | became_male(who: FishId)
  | driven_off(who: FishId, by: FishId, reef: ReefId)
  | netted(who: FishId, from: ReefId?)
  | released(who: FishId, on: ReefId?)
  | hatched(who: FishId)
  | departed(who: FishId, from: ReefId?)
  | planted(ReefId)
  | enriched(ReefId)

// `at` is a tick.
pub data Entry { number: Int, at: Int, news: News, cause: Cause }

// The transfers and changes of sex that go back to the viewer, since their latest move.
pub data Tally { transfers: Int = 0, changes: Int = 0 }

const entries_kept = 24

pub type Journal { pub readonly entries: List<Entry> = [], pub readonly tally: Tally? = none }

pub fn Journal.new() -> Journal { Journal {} }

pub fn Journal.record(edit self, now: Int, news: News, cause: Cause) {
  if cause == :viewer { @count(news) }

  // One long press enriches a reef many times over, which is only news once.
  if news is :enriched(reef) and @entries.last() is some(last) {
    if last.news == news or last.news == :planted(reef) { return }
  }

  number = (@entries.last()?.number else 0) + 1
  @entries.push(Entry { number, at: now, news, cause })
  if @entries.size > entries_kept { _ = @entries.remove(0) }
}

fn Journal.count(edit self, news: News) {
  if news is :netted(_, _) | :planted(_) | :enriched(_) { @tally = Tally {} }
  if edit @tally is some(tally) {
    if news is :transferred(_, _, _) { tally.transfers += 1 }
    if news is :began_changing(_, _) { tally.changes += 1 }
  }
}
