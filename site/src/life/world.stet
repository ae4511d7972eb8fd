// The whole living lagoon. It knows nothing of the page or the GPU. Bodies move at every step, and
// the rules and the fishes' minds move on at each tick, which is ten times a second.
import random { Rng }
import shading { Vec2 }
import ../rules/choice { Temper }
import ../rules/coral { Richness }
import ../rules/fish { Fish, FishId, ReefId, ticks_per_second }
import ../rules/society { Society }
import ./credit { Cause }
import ./ending
import ./founding
import ./generations { Egg, lifespan }
import ./growth
import ./home
import ./journal { Journal, News }
import ./lagoon { Lagoon, Reef }
import ./meetings
import ./net { Net }
import ./promises { keeps_endings_but_for, keeps_promises, keeps_promises_but_for }
import ./travel
import ./wrasse { Wrasse }

// `wrasses` has the same ids as the society's fish. `time` is in seconds, and `now` is in ticks.
pub data World {
  lagoon: Lagoon,
  luck: Rng,
  society: Society = Society(),
  wrasses: Map<FishId, Wrasse> = Map(),
  eggs: List<Egg> = [],
  journal: Journal = Journal(),
  net: Net = Net {},
  time: F64 = 0.0,
  now: Int = 0,
}

pub fn World.new(seed: Int = 1, is_tall: Bool = false) -> World {
  var world = World { lagoon: Lagoon.new(is_tall), luck: random.new(seed) }
  for plot in lagoon.first_plots {
    _ = world.add_reef(world.lagoon.place_of(plot), plot.richness)
  }

  founding.populate(edit world)
  world
}

pub fn World.step(edit self, seconds: F32) {
  claim keeps_promises(old self, self)

  @time += seconds
  while F64(@now) < @time * F64(ticks_per_second) { @tick() }
  for _, edit wrasse in @wrasses { wrasse.body.swim(seconds) }
}

fn World.tick(edit self) {
  claim World.meet_and_age.calls.size == 1
  claim keeps_promises(old self, self)

  ending.note_ends(edit self)
  @now += 1
  @meet_and_age()
  growth.turn_seasons(edit self)
  generations.pass(edit self)
  for reef in copy @lagoon.reefs { home.live_on(edit self, reef) }
  for id in @wrasses.keys() { travel.carry_on(edit self, id) }
}

// Once the lagoon is founded, this is the only way that time passes for a fish, as app.stet claims.
fn World.meet_and_age(edit self) {
  // A female's count is of the ticks at home since she last swam by someone who holds her back.
  claim every id, was in old @society.fish {
    if was.sex == :female {
      so_far = if meetings.is_held_back(old self, was) { 0 } else { was.unchallenged }
      @society.fish[id].unchallenged == (if was.place is :home(_) { so_far + 1 } else { 0 })
    }
  }

  // She begins to change when that has come to 8 seconds, she weighs 2.5 g and she's the head of
  // her group, and at no other time.
  claim every id, was in old @society.fish {
    if was.sex == :female {
      one = @society.fish[id]
      is_ready = one.unchallenged >= 8 * ticks_per_second and was.size >= 2500
      (one.sex != :female) == (is_ready and not (old @society).has_senior(was))
    }
  }

  claim keeps_promises(old self, self)

  meetings.hold(edit self)
  before = @society.fish.values()
  spec met = self
  @society.tick()
  proof ending.only_awaited_heads_change(met, self)
  @record_changes(before)
}

fn World.record_changes(edit self, before: [Fish]) {
  claim identical(self, World { ..old self, journal: @journal })
  claim @journal.moves == old @journal.moves and @journal.is_pressed == old @journal.is_pressed
  claim every move: Size {
    @journal.stories.get(move)?.steps == (old @journal.stories).get(move)?.steps
      or any was in before {
        was.sex == :female
          and @society.fish.get(was.id) is some(one)
          and one.sex != :female
          and @wrasses.get(was.id)?.rose_by.move() == move
      }
  }

  for was in before {
    sex = @society.fish[was.id].sex
    if was.sex == :female and sex != :female and was.group() is some(reef) {
      @record(:began_changing(was.id, reef), @wrasses[was.id].rose_by)
    }

    if was.sex != :male and sex == :male { @record(:became_male(was.id)) }
  }
}

// Returns the cause to give whatever comes of it.
pub fn World.record(edit self, news: News, cause: Cause = :nature) -> ignorable Cause {
  proved require @journal.allows(news, cause)
  claim identical(self, World { ..old self, journal: @journal })
  claim keeps_promises_but_for(old self, self, cause)

  @journal.record(@now, news, cause)
}

pub fn World.add_reef(edit self, at: Vec2, richness: Richness) -> ReefId {
  id = @society.found_reef(richness)
  @lagoon.reefs.push(Reef { id, at, natural_richness: richness, lushness: F32(richness) })
  id
}

pub fn World.add_fish(edit self, size: Size, at: Vec2, temper: Temper) -> FishId {
  id = @society.arrive(size)
  @wrasses[id] =
    Wrasse.new(at, temper, @now, @now + @luck.between(lifespan * 4 / 5, lifespan * 6 / 5))
  id
}

pub fn World.remove_fish(edit self, id: FishId) {
  @society.depart(id)
  @wrasses.swap_remove(id)
}

// She takes up life at this reef, as a member of its group.
pub fn World.settle(edit self, id: FishId, reef: ReefId, cause: Cause) {
  claim credit.credits_heads(old self, self, cause) and identical(@journal, old @journal)
  claim @wrasses[id].placed_by
    == (if old @society.fish[id].group() == reef { old @wrasses[id].placed_by } else { cause })

  // The fish may be the one in the net, so the other two promises are up to its caller.
  claim keeps_endings_but_for(old self, self, cause)

  credit.relocate(edit self, id, :home(reef), cause)
  edit wrasse = @wrasses[id]
  wrasse.errand = :grazing
  wrasse.urge = none
  wrasse.morsel = @lagoon.reefs[reef].random_spot(edit @luck)
  wrasse.next_trip_at = @now + @luck.between(60, 360) * ticks_per_second
}

pub fn World.random_neighbor(edit self, reef: ReefId) -> ReefId {
  @luck.choice(@lagoon.neighbors(reef)) else panic("the lagoon has only one reef")
}

// The members of a group who are at home, from the head down.
pub fn World.present_at(self, reef: ReefId) -> List<Fish> {
  claim every one in result {
    one.place == :home(reef) and @society.fish.get(one.id) == one
  }

  @society.queue(reef).filter(one => one.place is :home(_))
}

// The time in ticks, with a fraction, for things that fade smoothly.
pub fn World.clock(self) -> F32 { F32(@time * F64(ticks_per_second)) }
