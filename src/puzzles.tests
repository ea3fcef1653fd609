import random
import ./model { can_finish }
import ./tests/fixtures { AnyPuzzle, start_of }
import ./words

fn least_water(plan: Plan) -> Int? { solver.best_route(Position.new(Canal.new(plan)))?.water }

fn plan_of(name: Str) -> Plan {
  setting = settings.first_where(setting => setting.name == name) else panic("no such puzzle")
  setting.plan
}

test "every puzzle is solved by playing its route, which draws exactly the target" {
  set_time_limit(120s)
  var targets = List<Int>()
  for setting in settings {
    puzzle = Puzzle.new(setting)
    var position = copy puzzle.start
    for move in puzzle.route {
      expect not position.is_solved()
      position.make_move(move)
    }

    expect position.is_solved() and setting.plan.reservoir - position.reservoir == puzzle.target
    targets.push(puzzle.target)
  }

  expect targets == [200, 480, 520, 500, 720, 480, 720, 660, 700, 1320, 900, 960]
}

test "the reservoir dwindles through the summer" {
  expect settings[0].plan.reservoir <= reservoir_capacity
  for index in 1..settings.size {
    expect settings[index].plan.reservoir < settings[index - 1].plan.reservoir
  }
}

test "a puzzle's target needs what the puzzle teaches" {
  regatta = plan_of("Regatta Day")
  unshared = regatta.boats.map(boat => Boat { ..boat, length: 3 })
  expect least_water(Plan { ..regatta, boats: unshared }) == 1680

  thrift = plan_of("Thrift Pond")
  expect least_water(Plan { ..thrift, west: [LockPlan { ..thrift.west[0], ponds: 0 }] }) == 720

  // One direction after the other costs 260 more than taking turns.
  turns = plan_of("Turn and Turn About")
  expect least_water(Plan { ..turns, boats: copy turns.boats[..2] }) == 520
  expect least_water(Plan { ..turns, boats: copy turns.boats[2..] }) == 260

  expect least_water(Plan { ..plan_of("Narrow Neck"), berths: none }) == 500
}

// What must be true after any moves. The limits here are taken from the game's help.
fn check_position(position: Position) {
  canal = position.canal.value
  expect position.water_used()
    == position.gain_in(:lock) + position.gain_in(:pond) + position.in_rivers

  for at, pool in canal.pools {
    var here = List<Boat>()
    for boat, place in position.places {
      if place == at { here.push(canal.boats[boat]) }
    }

    match pool.kind {
      :lock => expect here.sum(boat => boat.length * 7) <= 21
        and here.all(boat => boat.heading == here[0].heading)
      :summit => if canal.berths is some(berths) { expect here.size <= berths }
      :pond => expect here.is_empty()
      :river => {}
    }
  }
}

// It has to fit in two rows of the smallest window.
fn check_reason(refusal: rules.Refusal, position: Position) {
  text = words.explain(refusal, position)
  expect text.ends_with(".") and text.char_count() <= 145
}

test "in random play nowhere is overcrowded, the account adds up and refusals are explained" (
  number: AnyPuzzle,
  seed: u64,
) {
  var position = start_of(number), rng = random.new(seed)
  typed = "asdfgzxcvbjk1234512345".char_list()
  for _ in 0..1000 {
    move = keys.move_for(position.canal.value, typed[rng.below(typed.size)]) else continue
    position.make_move(move) catch refusal {
      // A turn would swing such a gate, so a player is never told of it.
      if refusal is not :gate_is_open(_) | :gate_is_shut(_, _) { check_reason(refusal, position) }
    }

    check_position(position)
  }
}

test "in random play each turn leaves the canal as swinging its gates by hand would" (
  number: AnyPuzzle,
  seed: u64,
) {
  var position = start_of(number), rng = random.new(seed)
  typed = "asdfgzxcvbjk12345".char_list()
  for _ in 0..300 {
    move = keys.move_for(position.canal.value, typed[rng.below(typed.size)]) else continue
    expected = model.by_hand(position, move)
    position = position.take_turn(move) catch refusal {
      expect expected is none and refusal is not :gate_is_open(_) | :gate_is_shut(_, _)
      check_reason(refusal, position)
      continue
    }

    expect position == expected
  }
}

test "no puzzle can be finished with less than its target" {
  set_time_limit(120s)
  plan = settings[each(0..settings.size)].plan
  target = try least_water(plan)
  for reservoir in [target - 1, target] {
    start = Position.new(Canal.new(Plan { ..plan, reservoir: Size(reservoir) }))
    expect can_finish(start) == (reservoir == target)
  }
}
