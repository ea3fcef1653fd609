import ./canal { Boat, Heading, Length, LockPlan, Plan }

fn hillside(take west: List<LockPlan>, reservoir: Size = 5000) -> Position {
  Position.new(Canal.new(Plan { west, reservoir }))
}

fn Position.raise(edit self, paddles: [Size]) {
  for paddle in paddles { @make_move(:paddle(paddle)) }
}

test "a lockful goes from the reservoir to the lock, and on to the river" {
  var position = hillside([LockPlan { rise: 200 }])
  position.raise([1])
  expect position.levels == [0, 200, 200] and position.reservoir == 4800
  expect position.water_used() == 200 and position.gain_in(:lock) == 200

  position.raise([0])
  expect position.levels == [0, 0, 200] and position.water_used() == 200
  expect position.in_rivers == 200 and position.gain_in(:lock) == 0
}

test "a gate needs matching levels, and a paddle needs shut gates" {
  var position = hillside([LockPlan { rise: 200 }])
  expect position.make_move(:gate(1)) fails :levels_differ(1)
  expect position.make_move(:paddle(0)) fails :already_level(0)

  position.make_move(:gate(0))
  expect position.make_move(:paddle(1)) fails :gate_is_open(0)
  position.make_move(:gate(0))
  position.make_move(:paddle(1))
  position.make_move(:gate(1))
  expect position.make_move(:paddle(0)) fails :gate_is_open(1)
}

test "the reservoir can give its last drop, and no more" {
  var position = hillside([LockPlan { rise: 200 }], reservoir: 199)
  expect position.make_move(:paddle(1)) fails :reservoir_too_low(200)

  position = hillside([LockPlan { rise: 200 }], reservoir: 200)
  position.raise([1])
  expect position.reservoir == 0
}

test "one side pond saves a third of a lockful" {
  var position = hillside([LockPlan { rise: 300, is_full: true, ponds: 1 }])
  position.raise([2, 0])
  expect position.gain_in(:pond) == 100 and position.in_rivers == 200
  position.raise([2])
  expect position.make_move(:paddle(2)) fails :already_level(2)
  position.raise([1])
  expect position.water_used() == 200
}

test "two side ponds save half, in the right order" {
  var position = hillside([LockPlan { rise: 400, is_full: true, ponds: 2 }])
  position.raise([2, 3, 0, 3, 2, 1])
  expect position.water_used() == 200

  // The low pond can't hold what comes down from a full lock, and the high one is then too high.
  position.raise([3])
  expect position.levels == [0, 200, 400, 200, 200] and position.in_rivers == 300
  position.raise([0])
  expect position.make_move(:paddle(2)) fails :nothing_to_give(3)
}

test "an odd centimetre stays in the upper pool" {
  var position = hillside([LockPlan { rise: 30, is_full: true, ponds: 2, are_ponds_full: true }])
  position.raise([0, 2, 3])
  expect position.levels == [0, 10, 30, 14, 11]
  expect position.make_move(:paddle(3)) fails :already_level(3)
}

test "a staircase's upper lock fills the lower one, and spills if that's full" {
  var position = hillside([LockPlan { rise: 200 }, LockPlan { rise: 200 }])
  expect position.make_move(:paddle(1)) fails :nothing_to_give(2)
  position.raise([2, 1])
  expect position.levels == [0, 200, 200, 400] and position.in_rivers == 0
  position.raise([2, 1])
  expect position.levels == [0, 200, 200, 400] and position.in_rivers == 200
}

fn hill_with(boats: [(Length, Heading)], berths: Size? = none) -> Position {
  Position.new(Canal.new(Plan {
    west: [LockPlan { rise: 200 }],
    east: [LockPlan { rise: 200 }],
    boats: boats.map(((length, heading)) => Boat { name: "", length, heading }),
    berths,
    reservoir: 5000,
  }))
}

fn Position.play_all(edit self, moves: [Move]) {
  for move in moves { @make_move(move) }
}

test "a boat crosses the hill, and then stays put" {
  var position = hill_with([(3, :east)])
  expect position.make_move(:boat(0)) fails :gate_is_shut(0, 0)
  position.play_all([:gate(0), :boat(0), :gate(0), :paddle(1), :gate(1), :boat(0)])
  position.play_all([:paddle(2), :gate(2), :boat(0), :gate(2), :paddle(3), :gate(3)])
  expect not position.is_solved()
  position.make_move(:boat(0))
  expect position.is_solved() and position.water_used() == 400
  expect position.make_move(:boat(0)) fails :has_arrived(0)
}

test "boats share a lock if their lengths fit" {
  var position = hill_with([(2, :west), (2, :west), (1, :west), (1, :west)])
  position.play_all([:gate(3), :boat(0)])
  expect position.make_move(:boat(1)) fails :lock_is_full(1, 1)
  position.make_move(:boat(2))
  expect position.make_move(:boat(3)) fails :lock_is_full(3, 0)
  expect position.places == [3, 4, 3, 4]
}

test "boats can't meet head on in a lock, and the summit has only so many berths" {
  for berths in 1..=2 {
    var position = hill_with([(1, :east), (1, :west)], berths)
    position.play_all([:gate(0), :boat(0), :gate(0), :paddle(1), :gate(1), :boat(0)])
    position.play_all([:gate(3), :boat(1), :gate(3), :paddle(2), :gate(2)])
    expect position.make_move(:boat(0)) fails :head_on(0, 1)
    if berths == 1 {
      expect position.make_move(:boat(1)) fails :no_berth(1)
    } else {
      position.play_all([:boat(1), :boat(0)])
      expect position.places == [3, 2]
    }
  }
}
