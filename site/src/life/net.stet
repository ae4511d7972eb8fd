// The viewer's net. It holds one fish at a time, and never harms her.
import shading { Vec2, mix, vec2 }
import ../rules/fish { FishId, Place, ReefId }
import ../rules/society { Society }
import ./cascade
import ./credit { credits_heads }
import ./journal { has_begun_move, keeps_tally }
import ./promises { keeps_endings, keeps_farewells, keeps_promises }
import ./world { World }
import ./wrasse { Visit }

// `at` is the middle of the bag, which trails behind `hand`. `presence` fades it in and out.
pub data Net {
  hand: Vec2 = Vec2.zero(),
  at: Vec2 = Vec2.zero(),
  held: FishId? = none,
  presence: F32 = 0,
}

pub spec fn is_in_net(world: World, id: FishId) -> Bool {
  world.net.held == id
    and world.society.fish.get(id)?.place == :netted
    and world.wrasses.get(id)?.errand == :held
}

// Nothing is different but where one fish is, and that her wait has started over. So nobody has
// come, gone, grown or changed sex, and no food has been eaten.
pub spec fn has_only_moved(before: Society, after: Society, id: FishId, place: Place) -> Bool {
  before.fish.get(id) is some(was)
    and after.fish.get(id) == was.moved_to(place)
    and identical(after.corals, before.corals)
    and every other: FishId {
      other == id or after.fish.get(other) == before.fish.get(other)
    }
}

// It takes any fish but one who has begun to slip away.
pub fn scoop(edit world: World, id: FishId) {
  claim world.society.population() == old world.society.population()
  spec is_leaving = (old world.wrasses).get(id)?.errand is some(:departing(_))
  claim if old world.net.held is none and (old world.society.fish).has(id) and not is_leaving {
    is_in_net(world, id) and has_only_moved(old world.society, world.society, id, :netted)
  } else {
    identical(world, old world)
  }

  // A netting begins a move, which is why she's in the net and why any heir now heads her group.
  claim if world.net.held != old world.net.held {
    move = world.wrasses[id].placed_by
    has_begun_move(old world.journal, world.journal)
      and world.journal.is_latest(move)
      and credits_heads(old world, world, move)
  }

  // Its story knows which group she was in.
  claim if world.net.held != old world.net.held {
    world.journal.stories[world.journal.moves].deed.took(id, (old world.society.fish)[id].group())
  }

  claim keeps_promises(old world, world)

  one = world.society.fish.get(id) else return
  if world.net.held is not none or world.wrasses[id].errand is :departing(_) { return }

  cause = world.journal.begin_move(world.now, :netted(id, one.group()))
  at = world.wrasses[id].body.at
  world.net = Net { hand: at, at, held: id }
  credit.relocate(edit world, id, :netted, cause)
  world.wrasses[id].errand = :held
  world.wrasses[id].urge = none
  world.record(:netted(id, one.group()), cause)
  prove has_begun_move(old world.journal, world.journal) and world.journal.is_latest(cause)
  prove world.journal.stories[world.journal.moves].deed.took(id, one.group())
  prove keeps_endings(old world, world)
  if one.group() is some(reef) { cascade.stir(edit world, reef, cause) }
}

// A fish who is let go on a reef joins its group. Anywhere else, she has to find one for herself.
pub fn release(edit world: World) {
  claim world.society.population() == old world.society.population()
  claim world.net.held is none
  claim if old world.net.held is some(id) {
    place: Place = if reef_under(old world, old world.net.hand) is some(reef) {
      :home(reef)
    } else {
      :adrift
    }

    has_only_moved(old world.society, world.society, id, place)
      and world.wrasses[id].errand != :held
  } else {
    identical(world, old world)
  }

  // She's where the hand is, however far behind it the bag was.
  claim if old world.net.held is some(id) {
    identical(world.wrasses[id].body.at, old world.net.hand)
  }

  // This is the rest of the move that netted her, even if another has begun since.
  claim keeps_tally(old world.journal, world.journal)
  claim if old world.net.held is some(id) {
    move = (old world.wrasses)[id].placed_by
    world.wrasses[id].placed_by == move and credits_heads(old world, world, move)
  }

  // This is the one way out of the net, so it keeps only the other two promises. Her story isn't
  // over, because it waits for her while she's in there.
  claim keeps_farewells(old world, world)
  claim if old world.net.held is some(id) and is_in_net(old world, id) {
    keeps_endings(old world, world)
  }

  id = world.net.held.take() else return
  (cause, hand) = (world.wrasses[id].placed_by, world.net.hand)
  landing = reef_under(world, hand)
  world.record(:released(id, landing), cause)
  prove keeps_tally(old world.journal, world.journal)
  if landing is some(reef) {
    world.settle(id, reef, cause)
    prove has_only_moved(old world.society, world.society, id, :home(reef))
    cascade.stir(edit world, reef, cause)
    prove world.wrasses[id].errand != :held
  } else {
    credit.relocate(edit world, id, :adrift, cause)
    world.wrasses[id].errand = :visiting(Visit { reef: world.lagoon.nearest_reef(hand).id })
  }

  (world.net.at, world.wrasses[id].body.at) = (hand, hand)
}

pub fn reef_under(world: World, at: Vec2) -> ReefId? {
  // It's only sand if it's in no reef's oval.
  claim if result is some(id) {
    any reef in world.lagoon.reefs { reef.id == id and reef.is_in_range(at) }
  } else {
    every reef in world.lagoon.reefs { not reef.is_in_range(at) }
  }

  reef = world.lagoon.nearest_reef(at)
  if reef.is_in_range(at) { reef.id } else { none }
}

// The net moves in the viewer's own time, even while the world is paused.
pub fn carry(edit world: World, seconds: F32) {
  claim identical(world.society, old world.society)
  claim keeps_promises(old world, world)

  edit net = world.net
  net.at = net.at.mix(net.hand, min(seconds * 9, 1))
  net.presence = mix(net.presence, if net.held is none { 0 } else { 1 }, min(seconds * 10, 1))
  if net.held is some(id) {
    edit body = world.wrasses[id].body
    body.at = net.at + vec2((body.stroke * 0.3).sin() * 0.7, 0)
    body.aim(net.hand, 3)
  }
}
