// One wrasse, in whole numbers: her size, her sex and her place in a group. Other modules can only
// change a Fish through these methods, so the rules here hold whatever they do.

pub const ticks_per_second = 10

// A female has to go this many ticks without being held back before she begins to change.
pub const long_enough = 8 * ticks_per_second
pub const change_ticks = 28 * ticks_per_second

// Sizes and food are both in milligrams. A fish that's smaller than this is too young to change.
pub const mature_size = 2500

pub type FishId = Size
pub type ReefId = Size

pub type Sex = female | changing(ticks: Size) | male

// A fish has one Place, which names at most one reef, so she can't belong to two groups. A scout is
// away looking at another reef, but still belongs to her own.
pub type Place = home(ReefId) | scouting(from: ReefId) | adrift | netted

// `unchallenged` counts the ticks that she has spent at home since she was last held back.
pub type Fish {
  pub readonly id: FishId,
  pub readonly size: Size,
  pub readonly first_size: Size,
  pub readonly eaten: Size = 0,
  pub readonly sex: Sex = :female,
  pub readonly place: Place = :adrift,
  pub readonly unchallenged: Size = 0,
}
  // All growth comes from food.
  claim @size == @first_size + @eaten

// Every wrasse starts life as a female.
pub fn Fish.new(id: FishId, size: Size) -> Fish {
  claim result.sex == :female and result.unchallenged == 0 and result.eaten == 0
  claim result.id == id and result.size == size and result.place == :adrift

  Fish { id, size, first_size: size }
}

pub fn Place.group(self) -> ReefId? {
  match self {
    :home(reef) | :scouting(reef) => reef
    :adrift | :netted => none
  }
}

pub fn Fish.group(self) -> ReefId? {
  claim every reef: ReefId {
    (result == reef) == (@place == :home(reef) or @place == :scouting(reef))
  }

  @place.group()
}

// Males come first, then those that are changing, and then females. Next it goes by size, and the
// elder wins a tie.
pub fn Fish.outranks(self, other: Fish) -> Bool {
  claim if @sex != :female and other.sex == :female { result }
  claim if @sex == :female and other.sex != :female { not result }
  claim if @sex == :male and other.sex is :changing(_) { result }
  claim if @sex == other.sex or (@sex is :changing(_) and other.sex is :changing(_)) {
    result == (if @size == other.size { @id < other.id } else { @size > other.size })
  }

  if @sex.standing() != other.sex.standing() { return @sex.standing() > other.sex.standing() }
  if @size != other.size { return @size > other.size }
  @id < other.id
}

fn Sex.standing(self) -> Int {
  match self {
    :female => 0
    :changing(_) => 1
    :male => 2
  }
}

// Even twins are never both at the head of a queue, and nobody can be ahead of herself.
pub proof fn ranks_form_a_queue(a: Fish, b: Fish, c: Fish) {
  claim a.id == b.id or a.outranks(b) != b.outranks(a)
  claim not a.outranks(a)
  claim if a.outranks(b) and b.outranks(c) { a.outranks(c) }
}

// Whether meeting `other` should start a female's wait over. It's worded from the brief and the
// README, apart from `outranks`, so that a slip there can't change it too. Ids go by age.
pub spec fn holds_back(other: Fish, female: Fish) -> Bool {
  is_larger = other.size > female.size or (other.size == female.size and other.id < female.id)
  female.group() is not none
    and other.group() == female.group()
    and (other.sex is :male | :changing(_) or is_larger)
}

pub spec fn Fish.restarted_if(self, is_held_back: Bool) -> Fish {
  if is_held_back { Fish { ..self, unchallenged: 0 } } else { self }
}

// Whether `other` is ahead of her in her own group's queue.
pub fn Fish.is_behind(self, other: Fish) -> Bool {
  claim if @sex == :female { result == holds_back(other, self) }

  @group() is not none and @group() == other.group() and other.outranks(self)
}

// Meeting a member of her own group who outranks her starts her wait over.
pub fn Fish.after_meeting(self, other: Fish) -> Fish {
  claim identical(result, Fish { ..self, unchallenged: result.unchallenged })
  claim if @sex == :female { result == @restarted_if(holds_back(other, self)) }

  claim if @group() != other.group() or not other.outranks(self) { result == self }

  if @is_behind(other) { Fish { ..self, unchallenged: 0 } } else { self }
}

// Time that she spent elsewhere says nothing about who lives here, so her wait starts over.
pub fn Fish.moved_to(self, place: Place) -> Fish {
  claim identical(result, Fish { ..self, place, unchallenged: 0 })

  Fish { ..self, place, unchallenged: 0 }
}

pub fn Fish.after_eating(self, food: Size) -> Fish {
  claim result.size == @size + food and result.eaten == @eaten + food
  claim result.sex == @sex and result.place == @place and result.unchallenged == @unchallenged

  Fish { ..self, size: @size + food, eaten: @eaten + food }
}

// The same fish one tick later. Nothing else changes a fish's sex. A long wait isn't enough, since
// a senior may be out scouting or only just have come, so she has to head her group too.
pub fn Fish.after_tick(self, everyone: [Fish]) -> Fish {
  claim identical(result, Fish { ..self, sex: result.sex, unchallenged: result.unchallenged })
  claim result.unchallenged == (if @place is :home(_) { @unchallenged + 1 } else { 0 })

  // The head begins to change when she has waited long enough at home, and never sooner.
  claim if @sex == :female {
    is_ready = result.unchallenged >= long_enough and @size >= mature_size
    (result.sex != :female) == (is_ready and not any other in everyone { holds_back(other, self) })
  }

  // The change is slow, and never goes backward.
  claim if @sex == :female { result.sex == :female or result.sex == :changing(0) }
  claim if @sex is :changing(ticks) {
    if ticks + 1 < change_ticks { result.sex == :changing(ticks + 1) } else { result.sex == :male }
  }

  claim if @sex == :male { result.sex == :male }

  unchallenged = if @place is :home(_) { @unchallenged + 1 } else { 0 }
  is_due = unchallenged >= long_enough and @size >= mature_size
  sex: Sex = match @sex {
    :female if is_due and not everyone.any(other => @is_behind(other)) => :changing(0)
    :female => :female
    :changing(ticks) if ticks + 1 < change_ticks => :changing(ticks + 1)
    :changing(_) | :male => :male
  }

  Fish { ..self, sex, unchallenged }
}
