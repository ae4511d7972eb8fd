fn resident(id: FishId, size: Size, reef: ReefId = 0) -> Fish {
  Fish.new(id, size).moved_to(:home(reef))
}

fn wait(edit fish: Fish, ticks: Int) {
  for _ in 0..ticks { fish = fish.after_tick([]) }
}

test "a female who is left alone begins to change after 8 seconds, and is male 28 later" {
  var fish = resident(0, 9000)
  wait(edit fish, 79)
  expect fish.sex == :female
  wait(edit fish, 1)
  expect fish.sex == :changing(0)
  wait(edit fish, 279)
  expect fish.sex == :changing(279)
  wait(edit fish, 1)
  expect fish.sex == :male
}

test "a female who has waited long enough still doesn't change until she's the head of her group" {
  var fish = resident(0, 9000)
  senior = resident(1, 9001).moved_to(each(Place.home(0), Place.scouting(0)))
  for _ in 0..1000 { fish = fish.after_tick([senior]) }
  expect fish.sex == :female
  expect fish.after_tick([resident(2, 8999), resident(3, 20_000, reef: 1)]).sex == :changing(0)
}

test "a larger female of her group starts her wait over, but a smaller one or a stranger doesn't" {
  var fish = resident(0, 9000)
  wait(edit fish, 50)
  fish = fish.after_meeting(resident(1, 8999))
  fish = fish.after_meeting(resident(2, 20_000, reef: 1))
  expect fish.unchallenged == 50
  fish = fish.after_meeting(resident(3, 9001))
  expect fish.unchallenged == 0
}

test "even a small male holds her back" {
  var male = resident(1, 3000), fish = resident(0, 9000)
  wait(edit male, 400)
  wait(edit fish, 50)
  fish = fish.after_meeting(male)
  expect fish.unchallenged == 0
}

test "of two females of one size, only the younger is held back" {
  var elder = resident(0, 9000), younger = resident(1, 9000)
  wait(edit elder, 10)
  wait(edit younger, 10)
  elder = elder.after_meeting(younger)
  younger = younger.after_meeting(elder)
  expect (elder.unchallenged, younger.unchallenged) == (10, 0)
}

test "nobody begins to change away from home" {
  var fish = Fish.new(0, 9000).moved_to(each(Place.netted, Place.adrift, Place.scouting(0)))
  wait(edit fish, 1000)
  expect fish.sex == :female
}

test "a youngster has to eat her way to maturity before she can change" {
  var fish = resident(0, 2499)
  wait(edit fish, 1000)
  expect fish.sex == :female
  fish = fish.after_eating(1)
  wait(edit fish, 1)
  expect fish.sex == :changing(0)
}

test "a fish who is changing holds her back, even a smaller one" {
  var changing = resident(1, 3000), fish = resident(0, 9000)
  wait(edit changing, 100)
  wait(edit fish, 50)
  expect changing.sex is :changing(_)
  expect fish.after_meeting(changing).unchallenged == 0
}
