// Where the water and the boats are, and the moves that change that. A *move* works one gate,
// paddle or boat, and is refused if a gate is in its way. `Position.make_move` is the only way to
// get from one position to another.
part turns, rules_spec

import ./canal { Boat, Canal, Kind, lock_length }

// A gate's move opens it if it's shut, and shuts it if it's open. A paddle's move raises it, lets
// the water run until it stops, and drops it again. A boat's takes it through the next gate.
pub type Move = gate(Size) | paddle(Size) | boat(Size)

pub type Refusal =
  | levels_differ(gate: Size)
  | already_level(paddle: Size)
  | gate_is_open(gate: Size)
  | nothing_to_give(pool: Size)
  | reservoir_too_low(needed: Int)
  | has_arrived(boat: Size)
  | gate_is_shut(boat: Size, gate: Size)
  | head_on(boat: Size, other: Size)
  | lock_is_full(boat: Size, room: Int)
  | no_berth(boat: Size)

pub type Position {
  pub readonly canal: Frozen<Canal>,
  // One for each of the canal's pools.
  pub readonly levels: List<Int>,
  pub readonly is_open: List<Bool>,
  // The pool that each boat is in.
  pub readonly places: List<Size>,
  pub readonly reservoir: Int,
  // All the water that has run or spilled into the rivers.
  pub readonly in_rivers: Int = 0,
}
  claim @levels.size == @canal.pools.size and @is_open.size == @canal.gate_count < @levels.size
  claim @places.size == @canal.boats.size

  // No water is made or lost. It's in the reservoir, in a pool or in a river.
  claim @reservoir + @levels.sum() + @in_rivers
    == @canal.reservoir + @canal.pools.map(pool => pool.start).sum()

  // Nothing is overdrawn or overfilled.
  claim @reservoir >= 0 and @in_rivers >= 0
  claim every at in 0..@levels.size { @canal.pools[at].low <= @levels[at] <= @canal.pools[at].high }

  // An open gate has the same level on both sides.
  claim every gate in 0..@is_open.size { not @is_open[gate] or @levels[gate] == @levels[gate + 1] }

  // Every boat is on the canal, and so not in a side pond.
  claim every place in @places { place <= @canal.gate_count }

  // A lock holds at most 21 m of boats, and they all face one way.
  claim every at, pool in @canal.pools {
    pool.kind is not :lock or metres_in(@canal.boats, @places, at) <= 21
  }
  claim every a in 0..@places.size {
    every b in 0..@places.size {
      if @places[a] == @places[b] and @canal.pools[@places[a]].kind is :lock {
        @canal.boats[a].heading == @canal.boats[b].heading
      }
    }
  }

  // The summit has no more boats than berths.
  claim every at, pool in @canal.pools {
    if pool.kind is :summit and @canal.berths is some(berths) {
      @places.count(place => place == at) <= berths
    }
  }

pub fn Position.new(take canal: Canal) -> Position {
  claim identical(result.canal.value, old canal) and is_untouched(result)

  Position {
    levels: canal.pools.map(pool => pool.start),
    is_open: List.filled(canal.gate_count, false),
    places: canal.boats.map(boat => canal.origin(boat.heading)),
    reservoir: canal.reservoir,
    canal: Frozen.of(canal),
  }
}

pub fn Position.water_used(self) -> Int { @canal.reservoir - @reservoir }

// Returns how much more the pools of this kind hold than they did at the start.
pub fn Position.gain_in(self, kind: Kind) -> Int {
  claim result == gain_of(self, kind)

  var gain = 0
  for at, pool in @canal.pools {
    if pool.kind == kind { gain += @levels[at] - pool.start }
  }

  gain
}

pub fn Position.has_arrived(self, boat: Size) -> Bool {
  @places[boat] == @canal.destination(@canal.boats[boat].heading)
}

pub fn Position.is_solved(self) -> Bool {
  claim result == every boat in 0..@places.size {
    @places[boat] == if @canal.boats[boat].heading is :east { @canal.gate_count } else { 0 }
  }

  for boat in 0..@places.size {
    if not @has_arrived(boat) { return false }
  }

  true
}

// Whether this canal has the thing that the move names.
pub fn Position.has(self, move: Move) -> Bool {
  match move {
    :gate(gate) => gate < @is_open.size
    :paddle(paddle) => paddle < @canal.paddles.size
    :boat(boat) => boat < @places.size
  }
}

pub fn Position.make_move(edit self, move: Move) fails Refusal {
  require @has(move)

  claim if fails { identical(self, old self) }
  claim identical(@canal, old @canal)

  // The reason given for a refusal is true, and is about this move.
  claim if fails refusal { is_true_reason(refusal, move, self) }

  // Water never goes back up to the reservoir or out of a river, and only a paddle moves it.
  claim @reservoir <= old @reservoir and @in_rivers >= old @in_rivers
  claim move is :paddle(_) or (@levels == old @levels and @reservoir == old @reservoir)

  // The reservoir only gives water to a paddle at the summit. The lock there gains all that it
  // gives, and none goes to a river.
  claim @reservoir == old @reservoir
    or (move is :paddle(paddle) and @canal.pools[upper_side(old self, paddle)].kind is :summit)
  claim if move is :paddle(paddle) and @reservoir != old @reservoir {
    lock = lower_side(old self, paddle)
    @canal.pools[lock].kind is :lock
      and @levels[lock] - (old @levels)[lock] == old @reservoir - @reservoir
      and @in_rivers == old @in_rivers
  }

  // A pool only rises by taking water through the paddle from one that was higher, and never rises
  // above that one.
  claim if move is :paddle(paddle) {
    every at in 0..@levels.size {
      @levels[at] <= (old @levels)[at]
        or (across(@canal.paddles[paddle], at) is some(source)
          and (old @levels)[source] > (old @levels)[at]
          and @levels[source] >= @levels[at])
    }
  }

  // A pool only falls by giving water through the paddle to one that was lower, and never falls
  // below that one.
  claim if move is :paddle(paddle) {
    every at in 0..@levels.size {
      @levels[at] >= (old @levels)[at]
        or (across(@canal.paddles[paddle], at) is some(drain)
          and (old @levels)[drain] < (old @levels)[at]
          and @levels[drain] <= @levels[at])
    }
  }

  // Water only reaches a river by running into it, or by spilling from a pool that's full.
  claim @in_rivers == old @in_rivers
    or (move is :paddle(paddle) and is_full(self, lower_side(old self, paddle)))

  // A paddle doesn't drop until the water has stopped.
  claim if succeeds and move is :paddle(paddle) { not would_run(self, paddle) }

  // A paddle is allowed exactly when water would run, the gates of its locks are shut, and the
  // reservoir can finish any fill.
  claim if move is :paddle(paddle) {
    succeeds
      == (would_run(old self, paddle)
        and is_shut_in(old self, @canal.paddles[paddle].0)
        and is_shut_in(old self, @canal.paddles[paddle].1)
        and fill_needed(old self, paddle) <= old @reservoir)
  }

  // A gate's move is allowed exactly when the levels match.
  claim if move is :gate(gate) { succeeds == ((old @levels)[gate] == (old @levels)[gate + 1]) }

  // A gate swings when its own move is allowed, and at no other time.
  claim every gate in 0..@is_open.size {
    (@is_open[gate] != (old @is_open)[gate]) == (succeeds and move == :gate(gate))
  }

  // A boat only moves when it's asked to, and then by one pool, through a gate that was already
  // open.
  claim every boat in 0..@places.size {
    if succeeds and move == :boat(boat) {
      @places[boat] == pool_ahead(old self, boat)
        and (old @is_open)[min(@places[boat], (old @places)[boat])]
    } else {
      @places[boat] == (old @places)[boat]
    }
  }

  // A boat is only refused if it has arrived, its gate is shut or there's no room for it.
  claim if move is :boat(boat) { succeeds == can_go_on(old self, boat) }

  match move {
    :gate(gate) => @swing_gate(gate)
    :paddle(paddle) => @raise_paddle(paddle)
    :boat(boat) => @move_boat(boat)
  }
}

// Returns the position that a move gives, or none if it's refused. Claims use this to speak of
// `make_move`, which they can't call. The game doesn't use it, so that a slip in one can't change
// the other.
pub fn Position.after_move(self, move: Move) -> Position? {
  var next = copy self
  next.make_move(move) catch _ { return none }
  next
}

fn Position.swing_gate(edit self, gate: Size) {
  if @levels[gate] != @levels[gate + 1] { fail Refusal.levels_differ(gate) }
  @is_open[gate] = not @is_open[gate]
}

// What a raised paddle lets through. Of `amount`, the lower pool holds `kept`, and the rest goes on
// to the river.
pub data Flow { from: Size, to: Size, amount: Int, kept: Int }

// Returns what would run if this paddle were raised, once its locks' gates were shut.
pub fn Position.flow(self, paddle: Size) -> Flow fails Refusal {
  (a, b) = @canal.paddles[paddle]
  if @levels[a] == @levels[b] { fail Refusal.already_level(paddle) }
  (from, to) = if @levels[a] > @levels[b] { (a, b) } else { (b, a) }

  source = @canal.pools[from]
  drop = @levels[from] - @levels[to]
  room = @canal.pools[to].high - @levels[to]

  // The reservoir makes up whatever the summit gives, so only the lower level moves.
  if source.kind is :summit {
    needed = min(drop, room)
    if needed > @reservoir { fail Refusal.reservoir_too_low(needed) }
    return Flow { from, to, amount: needed, kept: needed }
  }

  spare = @levels[from] - source.low
  if spare == 0 { fail Refusal.nothing_to_give(from) }

  // If the lower pool fills before they meet, the upper one goes on falling to its brim.
  if room <= drop / 2 {
    amount = min(spare, drop - room)
    return Flow { from, to, amount, kept: min(amount, room) }
  }

  // They meet halfway. An odd centimetre stays in the upper pool.
  if drop == 1 { fail Refusal.already_level(paddle) }
  amount = min(spare, drop / 2)
  Flow { from, to, amount, kept: amount }
}

// Returns an open gate that stops this pool's level from being changed.
fn Position.open_gate_of(self, at: Size) -> Size? {
  pool = @canal.pools[at]
  if pool.low == pool.high { return none }
  if 0 < at <= @is_open.size and @is_open[at - 1] { return at - 1 }
  if at < @is_open.size and @is_open[at] { at } else { none }
}

fn Position.raise_paddle(edit self, paddle: Size) {
  flow = @flow(paddle)
  if (@open_gate_of(flow.from) else @open_gate_of(flow.to)) is some(gate) {
    fail Refusal.gate_is_open(gate)
  }

  if @canal.pools[flow.from].kind is :summit {
    @reservoir -= flow.amount
  } else {
    @levels[flow.from] -= flow.amount
  }

  @levels[flow.to] += flow.kept
  @in_rivers += flow.amount - flow.kept
}

fn Position.move_boat(edit self, boat: Size) {
  if @has_arrived(boat) { fail Refusal.has_arrived(boat) }
  next = Size(@places[boat] + @canal.boats[boat].heading.step)

  // The claims work out the next pool for themselves. This says that it's the same one.
  prove next == pool_ahead(self, boat)
  gate = min(@places[boat], next)
  if not @is_open[gate] { fail Refusal.gate_is_shut(boat, gate) }
  @check_room(boat, next)
  @places[boat] = next
}

// Fails unless the boat can join those that are in this pool.
fn Position.check_room(self, boat: Size, pool: Size) {
  proved require boat < @places.size and pool < @levels.size
  claim succeeds == has_room(self, boat, pool)

  match @canal.pools[pool].kind {
    :lock => {
      var room = lock_length
      for other, place in @places {
        if place != pool { continue }
        if @canal.boats[other].heading != @canal.boats[boat].heading {
          fail Refusal.head_on(boat, other)
        }

        room -= @canal.boats[other].length
      }

      if @canal.boats[boat].length > room { fail Refusal.lock_is_full(boat, room) }
    }
    :summit => if @canal.berths is some(berths)
        and @places.count(place => place == pool) >= berths {
      fail Refusal.no_berth(boat)
    }
    :river | :pond => {}
  }
}
