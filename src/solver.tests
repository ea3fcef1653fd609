import random
import ./canal { Boat, Canal, Heading, Length, LockPlan, Plan }

fn one_lock(lock: LockPlan, boats: [(Length, Heading)], reservoir: Size = 5000) -> Position {
  Position.new(Canal.new(Plan {
    west: [lock],
    boats: boats.map(((length, heading)) => Boat { name: "", length, heading }),
    reservoir,
  }))
}

fn least_water(start: Position) -> Int? { best_route(start)?.water }

test "one boat goes up with no wasted move" {
  expect best_route(one_lock(LockPlan { rise: 200 }, [(3, :east)]))
    == Route { moves: [:gate(0), :boat(0), :gate(0), :paddle(1), :gate(1), :boat(0)], water: 200 }
}

test "it takes turns, shares the lock and uses side ponds" {
  expect least_water(one_lock(LockPlan { rise: 200 }, [(3, :west), (3, :east)])) == 200
  expect least_water(one_lock(LockPlan { rise: 200 }, [
    (1, :east),
    (1, :east),
    (2, :east),
    (2, :east),
  ])) == 400
  expect least_water(one_lock(LockPlan { rise: 400, ponds: 2 }, [(3, :east), (3, :east)])) == 600
}

test "there's no route if the reservoir is too low" {
  expect least_water(one_lock(LockPlan { rise: 200 }, [(3, :east), (3, :east)], 399)) is none
  expect least_water(one_lock(LockPlan { rise: 200 }, [(3, :east), (3, :east)], 400)) == 400
}

test "moves that stop short or are refused don't count as finishing" {
  start = one_lock(LockPlan { rise: 200 }, [(3, :east)])
  expect water_to_finish(start, [:gate(0), :boat(0), :gate(0), :paddle(1), :gate(1)]) is none
  expect water_to_finish(start, [
    :gate(0),
    :boat(0),
    :paddle(1),
    :gate(0),
    :paddle(1),
    :gate(1),
    :boat(0),
  ]) is none
}

fn every_move(canal: Canal) -> List<Move> {
  var moves = List<Move>()
  for n in 0..canal.gate_count { moves.push(:gate(n)) }
  for n in 0..canal.paddles.size { moves.push(:paddle(n)) }
  for n in 0..canal.boats.size { moves.push(:boat(n)) }
  moves
}

// Tries every move, gates included, from every position that can be reached.
fn least_water_by_trying_all(start: Position) -> Int? {
  moves = every_move(start.canal.value)
  var seen = Set<(List<Int>, List<Bool>, List<Size>, Int)>(), todo: List<Position> = [start]
  var totals = List<Int>()
  while todo.pop() is some(position) {
    if position.is_solved() { totals.push(position.water_used()) }
    for move in moves {
      var next = copy position
      next.make_move(move) catch _ { continue }
      key = (next.levels, next.is_open, next.places, next.reservoir)
      if seen.has(key) { continue }
      seen.add(key)
      todo.push(next)
    }
  }

  totals.min()
}

type Ponds = Size where it <= 2
type Water = Size where it <= 30

test "nothing beats its route" (
  ponds: Ponds,
  is_full: Bool,
  has_staircase: Bool,
  boats: [(Length, Heading); 3],
  reservoir: Water,
) {
  lock = LockPlan { rise: 8, is_full, ponds }
  start = Position.new(Canal.new(Plan {
    west: if has_staircase { [LockPlan { rise: 4 }, lock] } else { [lock] },
    boats: boats.map(((length, heading)) => Boat { name: "", length, heading }),
    reservoir,
  }))

  expect least_water(start) == least_water_by_trying_all(start)
}

// What one side of a small hill has.
type Side = empty_lock | full_lock | side_pond | staircase

table locks_of(side: Side) -> List<LockPlan> {
  :empty_lock => [LockPlan { rise: 4 }]
  :full_lock  => [LockPlan { rise: 5, is_full: true }]
  :side_pond  => [LockPlan { rise: 3, ponds: 1 }]
  :staircase  => [LockPlan { rise: 3 }, LockPlan { rise: 3, is_full: true }]
}

fn hill(
  west: Side,
  east: Side,
  boats: [(Length, Heading)],
  berths: Size?,
  reservoir: Size,
) -> Position {
  Position.new(Canal.new(Plan {
    west: locks_of(west),
    east: locks_of(east),
    boats: boats.map(((length, heading)) => Boat { name: "", length, heading }),
    berths,
    reservoir,
  }))
}

test "a limit on berths can cost water, or stop the boats altogether" {
  boats: List<(Length, Heading)> = [(2, :east), (1, :east), (3, :west)]
  for (berths, water) in [(1, 12), (2, 8)] {
    expect least_water(hill(:empty_lock, :empty_lock, boats, berths, 20)) == water
  }

  expect least_water(hill(:empty_lock, :empty_lock, boats, 0, 20)) is none
}

test "nothing beats its route over any small hill with few berths" {
  boats: List<(Length, Heading)> = [(2, :east), (1, :east), (3, :west)]
  start = hill(each(Side.all), each(Side.all), boats, each(1, 2), 14)
  water = try least_water(start)
  expect least_water_by_trying_all(start) == water
}

type Berths = Size where 1 <= it <= 3
type Shortfall = Size where it <= 12
type Tries = Size where it <= 60

// A hint is asked for with gates open, boats in the locks and water already wasted.
test "nothing beats its route from the middle of a game on a hill" (
  west: Side,
  east: Side,
  boats: [(Length, Heading); 3],
  berths: Berths?,
  shortfall: Shortfall,
  tries: Tries,
  seed: u64,
) {
  var position = hill(west, east, boats, berths, 18 - shortfall), rng = random.new(seed)
  moves = every_move(position.canal.value)
  for _ in 0..tries {
    position.make_move(moves[rng.below(moves.size)]) catch _ {}
  }

  expect least_water(position) == least_water_by_trying_all(position)
}
