import ./canal { LockPlan }

fn Position.after_turns(self, moves: [Move]) -> Position {
  var position = copy self
  for move in moves { position = position.take_turn(move) }
  position
}

test "a boat's turn opens her next gate if its levels match, and leaves it open" {
  position = hill_with([(3, :east), (3, :west)]).after_turns([:boat(0), :boat(1)])
  expect position.places == [1, 3] and position.is_open == [true, false, false, true]
  expect position.take_turn(:boat(0)) fails :levels_differ(1)
  expect position.take_turn(:boat(1)) fails :levels_differ(2)
}

test "a paddle's turn shuts the gates of its own lock, and not one across the summit" {
  position = hill_with([]).after_turns([:paddle(2), :gate(2), :gate(0), :paddle(1)])
  expect position.is_open == [false, false, true, false] and position.water_used() == 400
}

test "a turn is refused for the reason that no gate would mend" {
  dry = hillside([LockPlan { rise: 200 }], reservoir: 199).take_turn(:gate(0))
  expect dry.take_turn(:paddle(0)) fails :already_level(0)
  expect dry.take_turn(:paddle(1)) fails :reservoir_too_low(200)

  stairs = hillside([LockPlan { rise: 200 }, LockPlan { rise: 200 }]).take_turn(:gate(0))
  expect stairs.take_turn(:paddle(1)) fails :nothing_to_give(2)

  crowded = hill_with([(3, :east), (3, :east)]).after_turns([:boat(0), :gate(0)])
  expect crowded.take_turn(:boat(1)) fails :lock_is_full(1, 0)
}
