import ./canal { LockPlan, Plan }

fn hillside(take west: List<LockPlan>, reservoir: Size = 5000) -> Position {
  Position.new(Canal.new(Plan { west, reservoir }))
}

fn Position.raise(edit self, paddles: [Size]) {
  for paddle in paddles { @play(:paddle(paddle)) }
}

test "a lockful goes from the reservoir to the lock, and on to the river" {
  var position = hillside([LockPlan { rise: 200 }])
  position.raise([1])
  expect position.levels == [0, 200, 200] and position.reservoir == 4800
  expect position.water_used() == 200 and position.gain_in(:lock) == 200

  position.raise([0])
  expect position.levels == [0, 0, 200] and position.water_used() == 200
  expect position.in_rivers == 200 and position.gain_in(:lock) == 0
}

test "a gate needs matching levels, and a paddle needs shut gates" {
  var position = hillside([LockPlan { rise: 200 }])
  expect position.play(:gate(1)) fails :levels_differ(1)
  expect position.play(:paddle(0)) fails :already_level(0)

  position.play(:gate(0))
  expect position.play(:paddle(1)) fails :gate_is_open(0)
  position.play(:gate(0))
  position.play(:paddle(1))
  position.play(:gate(1))
  expect position.play(:paddle(0)) fails :gate_is_open(1)
}

test "the reservoir can give its last drop, and no more" {
  var position = hillside([LockPlan { rise: 200 }], reservoir: 199)
  expect position.play(:paddle(1)) fails :reservoir_too_low(200)

  position = hillside([LockPlan { rise: 200 }], reservoir: 200)
  position.raise([1])
  expect position.reservoir == 0
}

test "one side pond saves a third of a lockful" {
  var position = hillside([LockPlan { rise: 300, is_full: true, ponds: 1 }])
  position.raise([2, 0])
  expect position.gain_in(:pond) == 100 and position.in_rivers == 200
  position.raise([2])
  expect position.play(:paddle(2)) fails :already_level(2)
  position.raise([1])
  expect position.water_used() == 200
}

test "two side ponds save half, in the right order" {
  var position = hillside([LockPlan { rise: 400, is_full: true, ponds: 2 }])
  position.raise([2, 3, 0, 3, 2, 1])
  expect position.water_used() == 200

  // The low pond can't hold what comes down from a full lock, and the high one is then too high.
  position.raise([3])
  expect position.levels == [0, 200, 400, 200, 200] and position.in_rivers == 300
  position.raise([0])
  expect position.play(:paddle(2)) fails :nothing_to_give(3)
}

test "an odd centimetre stays in the upper pool" {
  var position = hillside([LockPlan { rise: 30, is_full: true, ponds: 2, are_ponds_full: true }])
  position.raise([0, 2, 3])
  expect position.levels == [0, 10, 30, 14, 11]
  expect position.play(:paddle(3)) fails :already_level(3)
}

test "a staircase's upper lock fills the lower one, and spills if that's full" {
  var position = hillside([LockPlan { rise: 200 }, LockPlan { rise: 200 }])
  expect position.play(:paddle(1)) fails :nothing_to_give(2)
  position.raise([2, 1])
  expect position.levels == [0, 200, 200, 400] and position.in_rivers == 0
  position.raise([2, 1])
  expect position.levels == [0, 200, 200, 400] and position.in_rivers == 200
}
