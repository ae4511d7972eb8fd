const long_wait_on_rich = Prospect { richness: 9, rivals: 6 }
const short_wait_on_poor = Prospect { richness: 2, rivals: 1 }

test "a patient fish takes the long wait on rich coral, and an impatient one the short wait" {
  expect Temper.patient.would_move(short_wait_on_poor, long_wait_on_rich)
  expect Temper.impatient.would_move(long_wait_on_rich, short_wait_on_poor)
}

test "a steady fish who finds the two about equal stays where she is" {
  expect not Temper.steady.would_move(short_wait_on_poor, long_wait_on_rich)
  expect not Temper.steady.would_move(long_wait_on_rich, short_wait_on_poor)
}

const group = [Fish.new(1, 6000), Fish.new(2, 9000), Fish.new(3, 4000), Fish.new(4, 7000)]

test "she counts each larger member that she has met once, and nobody else" {
  var rivals = Rivals()
  outsider = Fish.new(5, 8000)
  for met in [group[0], group[0], group[1], group[2], outsider] {
    rivals.note(Fish.new(0, 5000), met, 0)
  }

  expect rivals.count_in(group) == 2
}

test "she drops a rival whom she has outgrown, or hasn't met for 30 seconds" {
  var rivals = Rivals()
  rivals.note(Fish.new(0, 5000), group[0], 0)
  rivals.note(Fish.new(0, 5000), group[1], 0)
  rivals.note(Fish.new(0, 6500), group[0], 10)
  rivals.forget_stale(299)
  expect rivals.count_in(group) == 1
  rivals.forget_stale(300)
  expect rivals.count_in(group) == 0
}
