// A *turn* is what one key does: the moves of any gates that are in a move's way, and then that
// move. A player only ever takes turns, and the solver only makes moves.
part of rules

// Returns the position that the turn gives, so one that's refused swings nothing.
pub fn Position.take_turn(self, move: Move) -> Position fails Refusal {
  require @has(move)

  // It's allowed exactly when those moves would be, made one by one, and it ends where they would.
  claim succeeds == (after_turn(self, move) is not none)
  claim if succeeds and after_turn(self, move) is some(by_hand) { identical(result, by_hand) }

  // No gate swings unless it's in the way, or it's the move's own.
  claim if succeeds {
    every gate in 0..@is_open.size {
      (result.is_open[gate] != @is_open[gate]) == (blocks(gate, move, self) or move == :gate(gate))
    }
  }

  // Whether a paddle or a boat is allowed doesn't depend on how the gates were left.
  claim if move is :paddle(paddle) {
    succeeds == (would_run(self, paddle) and fill_needed(self, paddle) <= @reservoir)
  }

  claim if move is :boat(boat) {
    succeeds == (is_level_ahead(self, boat) and has_room(self, boat, pool_ahead(self, boat)))
  }

  claim if fails refusal { stops_turn(refusal, move, self) }

  var next = copy self
  for gate in 0..@is_open.size {
    invariant after_gates(self, move, gate) is some(so_far) and identical(so_far, next)
    invariant identical(next.canal, @canal)
      and next.levels == @levels
      and next.places == @places
      and next.reservoir == @reservoir
    invariant every other in 0..@is_open.size {
      (next.is_open[other] != @is_open[other]) == (other < gate and blocks(other, move, self))
    }

    proof stays_refused(self, move, gate + 1, @is_open.size)
    if @is_in_way(gate, move) { next.make_move(:gate(gate)) }
  }

  prove if move is :paddle(_) {
    every gate in 0..@is_open.size { not blocks(gate, move, next) }
  }

  prove if move is :paddle(paddle) { is_shut_in(next, @canal.paddles[paddle].0) }
  prove if move is :paddle(paddle) { is_shut_in(next, @canal.paddles[paddle].1) }
  next.make_move(move)
  next
}

fn Position.is_in_way(self, gate: Size, move: Move) -> Bool {
  match move {
    :gate(_) => false
    :paddle(paddle) => {
      (a, b) = @canal.paddles[paddle]
      @is_open[gate] and (@canal.is_lock_gate(gate, a) or @canal.is_lock_gate(gate, b))
    }
    :boat(boat) => {
      here = @places[boat]
      not @is_open[gate] and gate == min(here, here + @canal.boats[boat].heading.step)
    }
  }
}

// The position after pressing the key of each gate that blocks a move, and then making the move.
pub spec fn after_turn(position: Position, move: Move) -> Position? {
  cleared = try after_gates(position, move, position.is_open.size)
  if cleared.has(move) { cleared.after_move(move) } else { none }
}

// Of the first `count` gates, this swings those that block the move.
spec fn after_gates(position: Position, move: Move, count: Size) -> Position? {
  if count == 0 { return position }
  gate = count - 1
  earlier = try after_gates(position, move, gate)
  if not blocks(gate, move, position) { return earlier }
  if earlier.has(:gate(gate)) { earlier.after_move(:gate(gate)) } else { none }
}

// A paddle is blocked by the open gates of the locks that it joins, and a boat by her next gate if
// it's shut.
spec fn blocks(gate: Size, move: Move, position: Position) -> Bool {
  if not (position.has(move) and position.has(:gate(gate))) { return false }
  match move {
    :gate(_) => false
    :paddle(paddle) => position.is_open[gate] and any pool in [gate, gate + 1] {
      position.canal.pools[pool].kind is :lock
        and across(position.canal.paddles[paddle], pool) is not none
    }
    :boat(boat) => not position.is_open[gate] and gate == gate_ahead(position, boat)
  }
}

// A turn's reason is true, and is never that a gate is open or shut.
pub spec fn stops_turn(refusal: Refusal, move: Move, position: Position) -> Bool {
  if move is :boat(boat) and not position.has_arrived(boat) and not is_level_ahead(position, boat) {
    return refusal is :levels_differ(gate) and gate == gate_ahead(position, boat)
  }

  refusal is not :gate_is_open(_) | :gate_is_shut(_, _) and is_true_reason(refusal, move, position)
}

// A move that's allowed as it stands is a turn that swings nothing more. So a route, which is a
// list of moves, can be typed one key at a time, and gives the same positions.
pub proof fn move_is_a_turn(position: Position, move: Move) {
  require position.has(move)
  claim if position.after_move(move) is some(next) {
    after_turn(position, move) is some(same) and identical(same, next)
  }

  if position.after_move(move) is not none { swings_nothing(position, move, position.is_open.size) }
}

// No later gate makes up for one that won't swing.
proof fn stays_refused(position: Position, move: Move, tried: Size, count: Size) {
  require tried <= count
  claim if after_gates(position, move, tried) is none { after_gates(position, move, count) is none }

  if tried < count { stays_refused(position, move, tried, count - 1) }
}

proof fn swings_nothing(position: Position, move: Move, count: Size) {
  require every gate in 0..count { not blocks(gate, move, position) }
  claim after_gates(position, move, count) is some(same) and identical(same, position)

  if count > 0 { swings_nothing(position, move, count - 1) }
}
