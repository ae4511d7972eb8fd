import ../life/cascade
import ../life/credit { Cause }
import ../life/net
import ../life/trials { stage_move, line_at, run, run_until }

fn is_gold_arrow(one: Mark) -> Bool { one.form == :arrow and one.color.rgb() == gold }

test "a transfer that the viewer set off leaves gold arrows that point the way she went" {
  var world = World.new()
  expect not under_fish(world).any(is_gold_arrow)
  net.scoop(edit world, line_at(world, 0)[0])
  expect run_until(edit world, 60, later => under_fish(later).any(is_gold_arrow))

  entry = world.journal.entries.first_where(
    one => one.cause is :viewer(_) and one.news is :transferred(_, _, _, _)
  )
  some(:transferred(_, from, to, _)) = entry?.news else panic("nobody moved")
  (start, end) = (world.lagoon.reefs[from.reef].at, world.lagoon.reefs[to.reef].at)
  for arrow in under_fish(world).filter(is_gold_arrow) {
    expect arrow.quad.across.dot(end - start) > 0
    expect (arrow.quad.center - start.mix(end, 0.5)).length() < (end - start).length() * 0.6
  }
}

test "a scout's wake, her arrows and the ripples are gold for any move, and never for none" {
  var world = World.new()
  world.society.set_richness(5, 10)
  (earlier, latest) = (stage_move(edit world), stage_move(edit world))
  cause = each(earlier, latest, Cause.nature)
  cascade.stir(edit world, 5, cause)

  var forms = Set<mark.Form>()
  for _ in 0..40 {
    run(edit world, 1)
    for one in under_fish(world) + over_fish(world) {
      if one.color.rgb() == gold { forms.add(one.form) }
    }
  }

  expect world.journal.entries.any(entry => entry.news is :transferred(_, _, _, _))
  expect forms.size == (if cause == :nature { 0 } else { 3 })
}

test "a ring closes round the largest female while her male is away" {
  var world = World.new()
  [male, heir, ..] = line_at(world, 0) else panic("the group is too small")
  expect not over_fish(world).any(one => one.form == :ring)
  net.scoop(edit world, male)
  run(edit world, 4)
  [ring] = over_fish(world).filter(one => one.form == :ring) else panic("there should be one ring")
  expect ring.quad.center == world.wrasses[heir].body.at and 0.49 < ring.sweep < 0.53
}

test "a story's routes keep their arrows however old they are, and no others are drawn" {
  var world = World.new()
  net.scoop(edit world, line_at(world, 0)[0])
  run(edit world, 30)
  expect under_fish(world).any(is_gold_arrow)
  expect not under_fish(world, routes: []).any(one => one.form == :arrow)

  run(edit world, each(0, 300))
  (start, end) = (world.lagoon.reefs[5].at, world.lagoon.reefs[4].at)
  marks = under_fish(world, routes: [Route { from: 5, to: 4, steps: [1] }])
  expect marks.count(one => is_gold_arrow(one) and one.color.a > 0.8) >= 5
  for arrow in marks.filter(one => one.form == :arrow) {
    expect is_gold_arrow(arrow) and arrow.quad.across.dot(end - start) > 0
    expect (arrow.quad.center - start.mix(end, 0.5)).length() < (end - start).length() * 0.6
  }
}
