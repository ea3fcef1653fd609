// The terms that the claims in rules.stet and turns.stet are written in. None of this ever runs. It
// may look like a copy of the code, but is kept apart so that one slip can't change both.
part of rules

// The total length of the boats in a pool. The 7 m here and the 21 m in the claims are what the
// player is told, so they don't use the code's constants.
spec fn metres_in(boats: [Boat], places: [Size], pool: Int) -> Int {
  7 * range_list(0, min(boats.size, places.size))
    .sum(boat => if places[boat] == pool { boats[boat].length } else { 0 })
}

// No water has been used, every gate is shut, and each boat is at the end that it's heading away
// from.
pub spec fn is_untouched(position: Position) -> Bool {
  canal = position.canal.value
  position.reservoir == canal.reservoir
    and position.levels == canal.pools.map(pool => pool.start)
    and not position.is_open.has(true)
    and every boat, place in position.places {
      place == if canal.boats[boat].heading is :east { 0 } else { canal.gate_count }
    }
}

pub spec fn gain_of(position: Position, kind: Kind) -> Int {
  range_list(0, position.levels.size).sum(at => if position.canal.pools[at].kind == kind {
    position.levels[at] - position.canal.pools[at].start
  } else {
    0
  })
}

// The pool on the other side of a paddle, if `at` is on one side of it.
spec fn across(sides: (Size, Size), at: Int) -> Size? {
  if sides.0 == at { sides.1 } else if sides.1 == at { sides.0 } else { none }
}

spec fn upper_side(position: Position, paddle: Size) -> Size {
  (a, b) = position.canal.paddles[paddle]
  if position.levels[a] > position.levels[b] { a } else { b }
}

spec fn lower_side(position: Position, paddle: Size) -> Size {
  (a, b) = position.canal.paddles[paddle]
  if position.levels[a] > position.levels[b] { b } else { a }
}

spec fn drop_at(position: Position, paddle: Size) -> Int {
  position.levels[upper_side(position, paddle)] - position.levels[lower_side(position, paddle)]
}

// A river always counts as full.
spec fn is_full(position: Position, pool: Size) -> Bool {
  position.levels[pool] == position.canal.pools[pool].high
}

// The summit never runs out. Any other pool stops at its lowest level, and keeps an odd centimetre
// that would put the lower pool above it.
spec fn would_run(position: Position, paddle: Size) -> Bool {
  upper = upper_side(position, paddle)
  drop = drop_at(position, paddle)
  if position.canal.pools[upper].kind is :summit { return drop > 0 }
  position.levels[upper] > position.canal.pools[upper].low
    and (drop > 1 or (drop == 1 and is_full(position, lower_side(position, paddle))))
}

// What the reservoir has to give for this paddle.
spec fn fill_needed(position: Position, paddle: Size) -> Int {
  if position.canal.pools[upper_side(position, paddle)].kind is :summit {
    drop_at(position, paddle)
  } else {
    0
  }
}

// False if this is a lock with an open gate.
spec fn is_shut_in(position: Position, pool: Size) -> Bool {
  position.canal.pools[pool].kind is not :lock
    or not (position.is_open[pool - 1] or position.is_open[pool])
}

// This doesn't use the code's `Heading.step`, so that a slip there can't change the claims too.
spec fn pool_ahead(position: Position, boat: Size) -> Int {
  position.places[boat] + if position.canal.boats[boat].heading is :east { 1 } else { -1 }
}

spec fn gate_ahead(position: Position, boat: Size) -> Int {
  min(position.places[boat], pool_ahead(position, boat))
}

spec fn is_level_ahead(position: Position, boat: Size) -> Bool {
  next = pool_ahead(position, boat)
  0 <= next <= position.canal.gate_count
    and position.levels[next] == position.levels[position.places[boat]]
}

spec fn can_go_on(position: Position, boat: Size) -> Bool {
  here = position.places[boat]
  next = pool_ahead(position, boat)
  0 <= next <= position.canal.gate_count
    and position.is_open[min(here, next)]
    and has_room(position, boat, next)
}

spec fn has_room(position: Position, boat: Size, pool: Int) -> Bool {
  (boats, places) = (position.canal.boats, position.places)
  match position.canal.pools[pool].kind {
    :lock => metres_in(boats, places, pool) + 7 * boats[boat].length <= 21
      and every other, place in places {
        place != pool or boats[other].heading == boats[boat].heading
      }
    :summit => if position.canal.berths is some(berths) {
      places.count(place => place == pool) < berths
    } else {
      true
    }
    :river | :pond => true
  }
}

spec fn is_true_reason(refusal: Refusal, move: Move, position: Position) -> Bool {
  match move {
    :gate(gate) => refusal == :levels_differ(gate)
    :paddle(paddle) => stops_paddle(refusal, paddle, position)
    :boat(boat) => stops_boat(refusal, boat, position)
  }
}

spec fn stops_paddle(refusal: Refusal, paddle: Size, position: Position) -> Bool {
  (upper, lower) = (upper_side(position, paddle), lower_side(position, paddle))
  match refusal {
    :already_level(named) =>
      named == paddle and drop_at(position, paddle) <= 1 and not would_run(position, paddle)
    :gate_is_open(gate) => position.is_open[gate] and any pool in [upper, lower] {
      position.canal.pools[pool].kind is :lock and gate <= pool <= gate + 1
    }
    :nothing_to_give(pool) => pool == upper
      and drop_at(position, paddle) > 0
      and position.levels[pool] == position.canal.pools[pool].low
      and not would_run(position, paddle)
    :reservoir_too_low(needed) => needed == fill_needed(position, paddle) > position.reservoir
    else => false
  }
}

spec fn stops_boat(refusal: Refusal, boat: Size, position: Position) -> Bool {
  (boats, places) = (position.canal.boats, position.places)
  next = pool_ahead(position, boat)
  if not (0 <= next <= position.canal.gate_count) { return refusal == :has_arrived(boat) }

  kind = position.canal.pools[next].kind
  match refusal {
    :gate_is_shut(named, gate) =>
      named == boat and gate == min(places[boat], next) and not position.is_open[gate]
    :head_on(named, other) => named == boat
      and kind is :lock
      and places.get(other) == next
      and boats[other].heading != boats[boat].heading
    :lock_is_full(named, room) => named == boat
      and kind is :lock
      and 7 * room == 21 - metres_in(boats, places, next)
      and room < boats[boat].length
    :no_berth(named) => named == boat and kind is :summit and not has_room(position, boat, next)
    else => false
  }
}
