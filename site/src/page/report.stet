// What the page says about the world. It's worked out a few times a second, so that the views
// needn't follow every step.
import shading { Vec2, vec2 }
import ../life/lagoon { slant }
import ../life/world { World }
import ../life/wrasse
import ../rules/fish { Fish, FishId, ReefId }
import ./words

// One fish in a reef's queue. `width` is in pixels.
pub data Bead { key id: FishId, sex: Literal, width: Int, is_away: Bool }

// `at` is the place in the lagoon that it hangs from.
pub data Tag {
  key reef: ReefId,
  name: Text,
  richness: Int,
  reef_at: Vec2,
  at: Vec2,
  beads: List<Bead>,
}

pub data Line { key number: Int, text: Text, is_viewers: Bool }

pub data Report {
  females: Int = 0,
  changing: Int = 0,
  males: Int = 0,
  tags: List<Tag> = [],
  lines: List<Line> = [],
  tally: Text? = none,
}

const lines_shown = 4

pub fn Report.of(world: World) -> Report {
  entries = world.journal.entries
  Report {
    females: world.society.fish.count((_, one) => one.sex == :female),
    changing: world.society.fish.count((_, one) => one.sex is :changing(_)),
    males: world.society.fish.count((_, one) => one.sex == :male),
    tags: world.lagoon.reefs.map(reef => tag_of(world, reef.id)),
    lines: entries[max(entries.size - lines_shown, 0)..].map(entry => Line {
      number: entry.number,
      text: words.headline(world, entry.news),
      is_viewers: entry.cause is :viewer(_),
    }),
    tally: world.journal.tally.map(tally => {
      (transfers, changes) = (
        tally.transfers.with_noun("transfer", "transfers"),
        tally.changes.with_noun("change", "changes"),
      )
      "In the wake of your move: {transfers}, {changes}"
    }),
  }
}

fn tag_of(world: World, id: ReefId) -> Tag {
  reef = world.lagoon.reefs[id]
  Tag {
    reef: id,
    name: words.reef_name(world, id),
    richness: world.society.corals[id].richness,
    reef_at: reef.at,
    at: reef.at + vec2(0, reef.radius() * slant + 4),
    beads: world.society.queue(id).map(bead_of),
  }
}

fn bead_of(one: Fish) -> Bead {
  Bead {
    id: one.id,
    sex: sex_of(one),
    width: (wrasse.length_of(one) * 1.15).to_int_clamped(4, 12),
    is_away: one.place is :scouting(_),
  }
}

pub fn sex_of(one: Fish) -> Literal {
  match one.sex {
    :female => "female"
    :changing(_) => "changing"
    :male => "male"
  }
}
