// Two reefs, with these fish at home on the first. Their ids are their positions.
fn with_group(sizes: [Size]) -> Society {
  var society = Society.new()
  _ = society.found_reef(8)
  _ = society.found_reef(2)
  for size in sizes {
    id = society.arrive(size)
    society.relocate(id, :home(0))
  }

  society
}

// Every fish who is at home meets every other, once a tick.
fn mingle(edit society: Society, ticks: Int) {
  for _ in 0..ticks {
    ids = society.fish.keys().filter(id => society.fish[id].place is :home(_))
    for i, a in ids {
      for b in ids[..i] { society.meet(a, b) }
    }

    society.tick()
  }
}

test "the largest female takes the place of a male who is netted, and the others wait" {
  var society = with_group([5000, 9000, 7000])
  mingle(edit society, 400)
  expect society.queue(0).map(one => (one.id, one.sex)) == [(1, :male), (2, :female), (0, :female)]

  society.relocate(1, :netted)
  mingle(edit society, 400)
  expect society.queue(0).map(one => (one.id, one.sex)) == [(2, :male), (0, :female)]
  expect society.population() == 3
}

test "a fish who joins a group leaves her old one, but a scout doesn't" {
  var society = with_group([5000, 9000, 7000])
  society.relocate(0, :home(1))
  society.relocate(2, :scouting(0))
  expect society.queue(0).map(one => one.id) == [1, 2]
  expect society.queue(1).map(one => one.id) == [0]
}

test "a scout counts in her own queue, and a fish with no group heads none" {
  var society = with_group([5000, 9000, 7000, 8000])
  society.relocate(1, :scouting(0))
  society.relocate(3, :netted)
  everyone = society.fish.values()
  expect everyone.map(one => society.count_ahead(one, 0)) == [2, 0, 1, 1]
  expect everyone.all(one => society.count_ahead(one, 1) == 0)
  expect everyone.map(one => society.is_head(one)) == [false, true, false, false]
}

test "a fish grows faster on rich coral, and not at all without food" {
  var society = with_group([5000, 5000])
  society.relocate(1, :home(1))
  expect society.feed(0) == 0
  mingle(edit society, 20)
  expect (society.feed(0), society.feed(1)) == (76, 28)
  expect (society.fish[0].size, society.fish[1].size) == (5076, 5028)
}

type Someone = Int where 0 <= it < 4

type Happening =
  | pause(ticks: u8)
  | meeting(a: Someone, b: Someone)
  | move(who: Someone, is_first_reef: Bool)
  | net(who: Someone)
  | meal(who: Someone)

// This keeps its own record of when each fish last had cause to wait, straight from the brief.
test "nobody begins to change within 8 seconds of meeting a male or a larger female" (
  story: List<Happening>,
) {
  var society = with_group([4000, 4030, 4030, 9000]), now = 0, held_back_at = [0; 4]
  for happening in story {
    match happening {
      :pause(ticks) => for _ in 0..ticks {
        females = society.fish.keys().filter(id => society.fish[id].sex == :female)
        society.tick()
        now += 1
        for id in females {
          expect society.fish[id].sex == :female or now - held_back_at[id] >= 80
        }
      }
      :meeting(a, b) => if a != b {
        society.meet(a, b)
        for (id, other_id) in [(a, b), (b, a)] {
          (one, other) = (society.fish[id], society.fish[other_id])
          if one.group() == other.group() and (other.sex == :male or other.size > one.size) {
            held_back_at[id] = now
          }
        }
      }
      :move(who, is_first_reef) => society.relocate(who, :home(if is_first_reef { 0 } else { 1 }))
      :net(who) => society.relocate(who, :netted)
      :meal(who) => _ = society.feed(who)
    }

    expect society.population() == 4
  }
}
