const long_wait_on_rich = Prospect { richness: 9, rivals: 6 }
const short_wait_on_poor = Prospect { richness: 3, rivals: 1 }

test "a patient fish takes the long wait on rich coral, and an impatient one the short wait" {
  expect Temper.patient.would_move(short_wait_on_poor, long_wait_on_rich)
  expect Temper.impatient.would_move(long_wait_on_rich, short_wait_on_poor)
}

test "a steady fish who finds the two about equal stays where she is" {
  expect not Temper.steady.would_move(short_wait_on_poor, long_wait_on_rich)
  expect not Temper.steady.would_move(long_wait_on_rich, short_wait_on_poor)
}

fn resident(id: FishId, size: Size, reef: ReefId) -> Fish {
  Fish.new(id, size).moved_to(:home(reef))
}

test "she counts each larger fish once, at the reef where it lives" {
  var rivals = Rivals()
  observer = resident(0, 5000, 0)
  for met in [
    resident(1, 6000, 0), resident(1, 6000, 0), resident(2, 4000, 0), resident(3, 7000, 1),
  ] {
    rivals.note(observer, met, 0)
  }

  expect (rivals.count_at(0), rivals.count_at(1), rivals.count_at(2)) == (1, 1, 0)
}

test "she drops a rival whom she has outgrown, or hasn't met for 30 seconds" {
  var rivals = Rivals()
  rivals.note(resident(0, 5000, 0), resident(1, 6000, 0), 0)
  rivals.note(resident(0, 5000, 0), resident(2, 9000, 0), 0)
  rivals.note(resident(0, 6500, 0), resident(1, 6000, 0), 10)
  rivals.forget_stale(299)
  expect rivals.count_at(0) == 1
  rivals.forget_stale(300)
  expect rivals.count_at(0) == 0
}
