// Finds the way to finish from a position that draws the least water. It knows no rules of its own,
// and learns what a move does by playing it.
import ./rules { Move, Position }

// Moves that finish a puzzle, and all that will then have left the reservoir.
pub data Route { moves: List<Move>, water: Int }

// Returns none if the puzzle can't be finished from here.
pub fn best_route(start: Position) -> Route? {
  claim if result is some(route) { finishes_with(start, route.moves, route.water) }

  var solver = Solver.new()
  solver.best_route(start)
}

// Solves positions of one canal in turn. Whatever can be reached from a dead end is one too, so
// it doesn't search any of that again.
pub type Solver { dead_ends: Costs }

// The least water, and then the fewest jobs, with which each `key_of` has been reached.
type Costs = Map<List<i16>, (Int, Int)>

pub fn Solver.new() -> Solver { Solver { dead_ends: Map() } }

pub fn Solver.best_route(edit self, start: Position) -> Route? {
  claim if result is some(route) { finishes_with(start, route.moves, route.water) }

  moves = try search(start, edit @dead_ends)

  // This search finished, so the positions that it reached aren't all dead ends.
  @dead_ends.clear()
  water = water_to_finish(start, moves) else panic("the search's route doesn't finish")
  Route { moves, water }
}

// Plays the moves, and returns the water used if all are allowed and they finish the puzzle.
pub fn water_to_finish(start: Position, moves: [Move]) -> Int? {
  claim if result is some(water) { finishes_with(start, moves, water) }
  claim if replayed(start, moves) is some(end) and end.is_solved() { result is not none }

  var position = copy start
  for done, move in moves {
    invariant replayed(start, moves[..done]) is some(so_far) and identical(so_far, position)

    position.make_move(move) catch _ { return none }
  }

  if position.is_solved() { position.water_used() } else { none }
}

// The rules allow each move in turn, every boat is then through, and `water` has left the
// reservoir.
pub spec fn finishes_with(start: Position, moves: [Move], water: Int) -> Bool {
  replayed(start, moves) is some(end)
    and end.is_solved()
    and water == end.canal.reservoir - end.reservoir
}

// The position after these moves, or none if one of them is refused.
pub spec fn replayed(start: Position, moves: [Move]) -> Position? {
  last = moves.last() else return start
  before = try replayed(start, moves[..moves.size - 1])
  if before.has(last) { before.after_move(last) } else { none }
}

// Gates cost no water, so the search only chooses among *jobs*, which are the moves of paddles and
// boats, and swings whichever gates are in a job's way. Positions that differ only in their gates
// count as one. This is a position that the search has reached, with the job that led to it.
type Visit { parent: Size, job: Move }

// A position that's waiting to be visited. The cheapest goes first, then the one with the fewest
// jobs. `order` settles ties, so that a hint doesn't depend on how a heap is arranged.
type Candidate { water: Int, jobs: Int, order: Size, position: Position }

fn comes_first(a: Candidate, b: Candidate) -> Bool {
  (a.water, a.jobs, a.order) < (b.water, b.jobs, b.order)
}

// Dijkstra's algorithm. It adds each position that it reaches to `best`, and doesn't go on from one
// that's there already at no greater cost.
fn search(start: Position, edit best: Costs) -> List<Move>? {
  if best.get(key_of(start)) is some(known) and known.0 <= start.water_used() { return none }
  best[key_of(start)] = (start.water_used(), 0)

  jobs = all_jobs(start)
  var visits = List<Visit>(), waiting = Heap<Candidate>()
  visits.push(Visit { parent: 0, job: :boat(0) })  // The start has no job, so this one isn't read.
  waiting.push(
    Candidate { water: start.water_used(), jobs: 0, order: 0, position: start },
    comes_first,
  )

  while waiting.pop(comes_first) is some(current) {
    if best.get(key_of(current.position)) != (current.water, current.jobs) { continue }
    if current.position.is_solved() { return moves_to(start, visits, current.order) }

    var next = copy current.position
    for job in jobs {
      if has_twin_ahead(next, job) or not do_job(edit next, job, _ => {}) { continue }
      position = replace(edit next, current.position)
      key = key_of(position)
      cost = (position.water_used(), current.jobs + 1)
      if best.get(key) is some(known) and known <= cost { continue }

      best[key] = cost
      waiting.push(
        Candidate { water: cost.0, jobs: cost.1, order: visits.size, position },
        comes_first,
      )
      visits.push(Visit { parent: current.order, job })
    }
  }

  none
}

fn all_jobs(position: Position) -> List<Move> {
  List.filled_by(position.places.size, boat => Move.boat(boat))
    + List.filled_by(position.canal.paddles.size, paddle => Move.paddle(paddle))
}

fn key_of(position: Position) -> List<i16> {
  var key = List<i16>()
  key.reserve(position.levels.size + position.places.size)
  for level in position.levels { key.push(i16(level)) }
  for place in position.places { key.push(i16(place)) }
  key
}

// Of two like boats in one pool it can't matter which goes first, so only the first is tried.
fn has_twin_ahead(position: Position, job: Move) -> Bool {
  :boat(boat) = job else return false
  boats = position.canal.boats
  for other in 0..boat {
    if position.places[other] == position.places[boat]
        and (boats[other].length, boats[other].heading)
          == (boats[boat].length, boats[boat].heading) {
      return true
    }
  }

  false
}

// Does a job, after swinging any gates that are in its way, and passes each move to `record`. If it
// can't be done, this returns false, and only gates have changed.
//
// This ends where `take_turn` would, but that doesn't say which moves it made, and a route needs
// each gate's, for hints to teach. It would also copy the position for every job that's refused.
fn do_job(edit position: Position, job: Move, record: fn(Move)) -> Bool {
  loop {
    position.make_move(job) catch refusal {
      :gate_is_open(gate) | :gate_is_shut(_, gate) = refusal else return false
      position.make_move(:gate(gate)) catch _ { return false }
      record(:gate(gate))
      continue
    }

    record(job)
    return true
  }
}

// Returns every move from the start to this visit, including those of gates.
fn moves_to(start: Position, visits: [Visit], last: Size) -> List<Move> {
  var jobs = List<Move>(), at = last
  while at != 0 {
    jobs.push(visits[at].job)
    at = visits[at].parent
  }

  var position = copy start, moves = List<Move>()
  for job in reverse jobs {
    if not do_job(edit position, job, move => moves.push(move)) { panic("a job can't be repeated") }
  }

  moves
}
