import ../draw/cursor { Cursor }
import ../draw/signs
import ../life/growth
import ../life/net
import ../life/trials { run }
import ./profile { Profile }
import ./telling { Telling }

type Move = scoop(u8) | carry(x: u8, y: u8) | release | grow_reef(x: u8, y: u8) | watch(u8)

fn play(edit world: World, move: Move) {
  match move {
    :scoop(k) => net.scoop(edit world, world.wrasses.key_at(Int(k) % world.wrasses.size))
    :carry(x, y) => world.net.hand = vec2(F32(x), F32(y))
    :release => net.release(edit world)
    :grow_reef(x, y) => _ = growth.grow_reef(edit world, vec2(F32(x), F32(y)))
    :watch(seconds) => run(edit world, Int(seconds) % 12)
  }

  net.carry(edit world, 1)
}

test "whatever the viewer does, the page accounts for every fish once" (
  moves: List<Move>,
  is_tall: Bool,
) {
  set_time_limit(240s)
  var world = World.new(is_tall: is_tall)
  for move in moves {
    before = world.society.population()
    play(edit world, move)
    expect move is :watch(_) or world.society.population() == before

    shown = Report.of(world)
    beads = shown.tags.flat_map(tag => tag.beads.map(bead => bead.id))
    ungrouped = world.society.fish.filter((_, one) => one.group() is none).keys()
    expect (beads + ungrouped).sorted() == world.wrasses.keys().sorted()
    expect shown.females + shown.changing + shown.males == world.wrasses.size
  }

  expect world.wrasses.all(
    (id, one) => one.body.at.is_finite() and Profile.of(world, id) is not none
  )
  for move, told in world.journal.stories {
    whole = Telling.of(world, move)
    expect whole.waits.is_empty() == (whole.end is not none)
    for number in 1..=told.steps.size {
      expect Telling.of(world, move, chosen_step: number).routes.size <= whole.routes.size
    }
  }

  marks = signs.under_fish(world) + signs.over_fish(world) + Cursor { fish: 0 }.marks(world)
  expect marks.all(one => one.quad.center.is_finite() and one.color.a.is_finite())
}
