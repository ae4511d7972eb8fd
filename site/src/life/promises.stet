// Three of README's rules say that something lasts, whatever happens next: a story that's over, a
// fish's stay in the net, and a fish's slipping away. Almost any change to the World could undo one
// of them, and no one function is in charge of them, so each has to keep all three.
//
// If you write a function that changes the World, make this its last claim:
//
//     claim keeps_promises(old world, world)
//
// `World.step` and the viewer's moves claim it, and their proofs rest on those of the functions
// that they call. A short helper can go without, since the prover reads it along with its caller.
// The few functions that keep only one or two of the promises say why.
//
// A new errand would take a fish out of the net, or call back one who is slipping away. So if your
// function is handed a fish and gives her one, begin it with a `proved require` that says what she
// must be doing.
import ../rules/fish { FishId }
import ./credit { Cause }
import ./ending { is_over }
import ./generations { has_left }
import ./net { is_in_net }
import ./world { World }

pub spec fn keeps_promises(before: World, after: World) -> Bool {
  keeps_promises_but_for(before, after, :nature)
}

// A function that's handed a cause may add to that cause's story, so it claims this instead. Its
// caller then has to show that the story wasn't over.
pub spec fn keeps_promises_but_for(before: World, after: World, cause: Cause) -> Bool {
  keeps_endings_but_for(before, after, cause)
    and keeps_net(before, after)
    and keeps_farewells(before, after)
}

// A story that was over still is, and has gained no step.
pub spec fn keeps_endings(before: World, after: World) -> Bool {
  keeps_endings_but_for(before, after, :nature)
}

pub spec fn keeps_endings_but_for(before: World, after: World, cause: Cause) -> Bool {
  every move: Size {
    if is_over(before, move) and cause.move() != move {
      steps = after.journal.stories.get(move)?.steps
      is_over(after, move) and (steps is none or steps == before.journal.stories.get(move)?.steps)
    }
  }
}

// A fish who was in the net is still there, and so still alive and in no group.
spec fn keeps_net(before: World, after: World) -> Bool {
  if before.net.held is some(id) and is_in_net(before, id) { is_in_net(after, id) } else { true }
}

// Whoever has begun to slip away never comes back.
pub spec fn keeps_farewells(before: World, after: World) -> Bool {
  every id: FishId { not has_left(before, id) or has_left(after, id) }
}
