// What one move set off, step by step. The journal keeps these. No fish's own choice depends on
// them, but putting a fish back reads her story, to learn where she came from and whether that's
// allowed.
import ../rules/fish { FishId, ReefId }
import ./journal { News }

// What the viewer did. A netting becomes a letting go, which is over the sand if it's on no reef.
// `from` is the group that she was netted from.
pub type Deed =
  | netted(FishId, from: ReefId?)
  | let_go(FishId, from: ReefId?, on: ReefId?)
  | planted(ReefId)
  | enriched(ReefId)

pub spec fn Deed.took(self, fish: FishId, group: ReefId?) -> Bool {
  (self is :netted(who, from) and who == fish and from == group)
    or (self is :let_go(who, from, _) and who == fish and from == group)
}

// `at` is a tick, and `after` is the number of the step that set it off, or 0 for the move itself.
pub data Step { at: Int, who: FishId, news: News, after: Size }

// A way that fish have transferred, and the numbers of the steps that took it.
pub data Route { from: ReefId, to: ReefId, steps: List<Size> }

// `stays` counts the scouts who chose to stay put.
pub type Story {
  pub readonly deed: Deed,
  pub readonly began_at: Int,
  pub readonly steps: List<Step> = [],
  pub readonly stays: Size = 0,
  pub readonly ended_at: Int? = none,
}
  // Steps are numbered from 1, so each follows the move or an earlier step.
  claim every index, step in @steps { step.after <= index }
  // It only ever puts back the fish that it netted, in the group that she was netted from, and
  // once.
  claim every index, step in @steps {
    if step.news is :put_back(who, reef) {
      @deed.took(who, reef)
        and every earlier in 0..index { @steps[earlier].news is not :put_back(_, _) }
    }
  }

pub fn Story.new(deed: Deed, began_at: Int) -> Story { Story { deed, began_at } }

// The fish whose step this would be. It's none for news that's never a step.
pub fn subject_of(news: News) -> FishId? {
  claim (result is not none)
    == (news is :transferred(_, _, _, _)
      | :began_changing(_, _)
      | :driven_off(_, _, _)
      | :settled(_, _)
      | :put_back(_, _))

  match news {
    :transferred(who, _, _, _) | :began_changing(who, _) => who
    :driven_off(who, _, _) | :settled(who, _) | :put_back(who, _) => who
    else => none
  }
}

pub spec fn Story.allows(self, news: News) -> Bool {
  if news is :put_back(who, reef) { @deed.took(who, reef) and not @has_put_back() } else { true }
}

// Returns its number.
pub fn Story.add(edit self, step: Step) -> Size {
  require step.after <= @steps.size
  proved require @allows(step.news)

  @steps.push(step)
  @steps.size
}

pub fn Story.count_stay(edit self) { @stays += 1 }

pub fn Story.let_go(edit self, on: ReefId?) {
  if @deed is :netted(who, from) { @deed = :let_go(who, from, on) }
}

pub fn Story.has_put_back(self) -> Bool { @steps.any(step => step.news is :put_back(_, _)) }

pub fn Story.end(edit self, at: Int) {
  if @ended_at is none { @ended_at = at }
}

// A step's number, and those of the steps that led to it, from the first.
pub fn Story.chain_to(self, number: Size) -> List<Size> {
  claim number == 0 or (result.last() == number and @steps[result[0] - 1].after == 0)
  claim every index in 1..result.size { @steps[result[index] - 1].after == result[index - 1] }

  var chain = List<Size>(), link = number
  while link > 0 {
    invariant if chain.is_empty() {
      link == number
    } else {
      chain.last() == number and @steps[chain[0] - 1].after == link
    }

    invariant every index in 1..chain.size { @steps[chain[index] - 1].after == chain[index - 1] }

    chain.insert(0, link)
    link = @steps[link - 1].after
  }

  chain
}

// The routes that the steps with these numbers took, each once.
pub fn Story.routes(self, numbers: [Size]) -> List<Route> {
  var takers = Map<(ReefId, ReefId), List<Size>>()
  for number in numbers {
    :transferred(_, from, to, _) = @steps[number - 1].news else continue
    takers.get_or_insert((from.reef, to.reef), []).push(number)
  }

  takers.map((ends, steps) => Route { from: ends.0, to: ends.1, steps })
}
