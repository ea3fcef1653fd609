// One attempt at a puzzle, with everything that's needed to undo it.
import ./puzzles { Puzzle }
import ./rules { Move, Position, Refusal }

// What one undo takes back. `move` is a whole turn, which includes the gates that swung for it.
pub type Step = move(Move) | restart

// Earlier positions, the latest first, each with the step that left it. The screen's library copies
// the whole state at each key, and this is as cheap to copy after a million moves as after one.
type History = empty | before(Frozen<Position>, Step, Frozen<History>)

pub type Game {
  pub readonly puzzle: Frozen<Puzzle>,
  pub readonly now: Position,
  history: History = :empty,
}

pub fn Game.new(take puzzle: Frozen<Puzzle>) -> Game {
  claim identical(result.puzzle, old puzzle) and identical(result.now, result.puzzle.start)
  claim result.history is :empty and is_legal(result)

  Game { now: puzzle.start, puzzle }
}

pub fn Game.take_turn(edit self, move: Move) fails Refusal {
  claim if fails { identical(self, old self) }
  claim if succeeds { is_one_step_after(self, old self) }

  // It allows just the turns that the rules do, and the new position is the one that they give.
  claim succeeds == (rules.after_turn(old @now, move) is not none)
  claim if rules.after_turn(old @now, move) is some(next) { identical(@now, next) }
  claim if fails refusal { rules.stops_turn(refusal, move, @now) }
  claim if is_legal(old self) and not (old @now).is_solved() { is_legal(self) }

  @go_to(@now.take_turn(move), :move(move))
}

// Goes back to the start. That can be undone like a move.
pub fn Game.restart(edit self) {
  claim is_one_step_after(self, old self) and identical(@now, @puzzle.start)
  claim if is_legal(old self) and old @now != @puzzle.start { is_legal(self) }

  @go_to(@puzzle.start, :restart)
}

fn Game.go_to(edit self, take next: Position, step: Step) {
  @history = :before(Frozen.of(replace(edit @now, next)), step, Frozen.of(@history))
}

pub fn Game.can_undo(self) -> Bool { @history is not :empty }

// Returns false if there's nothing to undo.
pub fn Game.undo(edit self) -> Bool {
  // Whatever game this one is a step after, it becomes that game again. That one's history comes
  // back too, so the same holds for the next undo.
  claim every earlier: Game {
    if is_one_step_after(old self, earlier) { result and identical(self, earlier) }
  }

  // It's the step that `after_undos` counts.
  claim if after_undos(old self, 1) is some(earlier) {
    result and identical(self, earlier)
  } else {
    not result
  }

  // With nothing to undo, nothing changes.
  claim result == (old @history is not :empty)
  claim result or identical(self, old self)

  claim identical(@puzzle, old @puzzle)
  claim if is_legal(old self) { is_legal(self) }

  :before(position, _, rest) = @history else return false
  @now = copy position.value
  @history = copy rest.value
  true
}

// Every step from the start, the earliest first.
pub fn Game.steps(self) -> List<Step> {
  claim result == steps_of(self)

  var steps = List<Step>(), history = copy @history
  while history is :before(_, step, rest) {
    invariant steps_in(history) + steps.reversed() == steps_in(@history)

    steps.push(step)
    history = copy rest.value
  }

  steps.reversed()
}

// Plays a game again from the start. Returns none if a player couldn't have taken these steps.
pub fn replay(puzzle: Frozen<Puzzle>, steps: [Step]) -> Game? {
  claim if result is some(game) { is_legal(game) and identical(game.puzzle, puzzle) }
  claim identical(result, replayed(puzzle, steps))

  var game = Game.new(puzzle)
  for done, step in steps {
    invariant is_legal(game) and identical(game.puzzle, puzzle)
    invariant replayed(puzzle, steps[..done]) is some(so_far) and identical(so_far, game)

    if not game.take_step(step) {
      proof stays_refused(puzzle, steps, done + 1)
      return none
    }
  }

  game
}

// A finished puzzle takes no more moves, and there's no restart at the start.
fn Game.take_step(edit self, step: Step) -> Bool {
  match step {
    :move(move) => {
      if not @now.has(move) or @now.is_solved() { return false }
      @take_turn(move) catch _ { return false }
    }
    :restart => {
      if @now == @puzzle.start { return false }
      @restart()
    }
  }

  true
}

pub spec fn is_one_step_after(later: Game, earlier: Game) -> Bool {
  identical(later.puzzle, earlier.puzzle)
    and later.history is :before(position, _, rest)
    and identical(position.value, earlier.now)
    and identical(rest.value, earlier.history)
}

// The game after this many undos, or none if its history isn't that long.
pub spec fn after_undos(game: Game, undos: Int) -> Game? {
  if undos <= 0 { return game }
  later = try after_undos(game, undos - 1)
  :before(position, _, rest) = later.history else return none
  Game { puzzle: later.puzzle, now: position.value, history: rest.value }
}

// After a step, it takes one more undo to get back to the same game.
pub proof fn one_more_undo(later: Game, earlier: Game, undos: Int) {
  require is_one_step_after(later, earlier) and undos >= 0
  claim identical(after_undos(later, undos + 1), after_undos(earlier, undos))

  if undos > 0 { one_more_undo(later, earlier, undos - 1) }
}

// A player could have reached this position, and each one in its history, from the puzzle's start.
pub spec fn is_legal(game: Game) -> Bool { leads_to(game.puzzle.start, game.history, game.now) }

spec fn leads_to(start: Position, history: History, now: Position) -> Bool {
  :before(position, step, rest) = history else return identical(now, start)
  after_step(start, position.value, step) is some(next)
    and identical(next, now)
    and leads_to(start, rest.value, position.value)
}

// The position that a step gives, or none if a player couldn't take it.
spec fn after_step(start: Position, position: Position, step: Step) -> Position? {
  match step {
    :move(move) => if position.has(move) and not position.is_solved() {
      rules.after_turn(position, move)
    } else {
      none
    }
    :restart => if position == start { none } else { start }
  }
}

pub spec fn steps_of(game: Game) -> [Step] { steps_in(game.history) }

spec fn steps_in(history: History) -> [Step] {
  :before(_, step, rest) = history else return []
  steps_in(rest.value) + [step]
}

pub spec fn replayed(puzzle: Frozen<Puzzle>, steps: [Step]) -> Game? {
  last = steps.last() else return Game { puzzle, now: puzzle.start }
  earlier = try replayed(puzzle, steps[..steps.size - 1])
  Game {
    puzzle,
    now: try after_step(puzzle.start, earlier.now, last),
    history: :before(Frozen.of(earlier.now), last, Frozen.of(earlier.history)),
  }
}

// No later step makes up for one that's refused.
proof fn stays_refused(puzzle: Frozen<Puzzle>, steps: [Step], taken: Int) {
  require 0 <= taken <= steps.size and replayed(puzzle, steps[..taken]) is none
  claim replayed(puzzle, steps) is none

  if taken < steps.size { stays_refused(puzzle, steps[..steps.size - 1], taken) }
}

// Playing a game's steps again gives that very game, history included.
pub proof fn replays_exactly(game: Game) {
  require is_legal(game)
  claim replayed(game.puzzle, steps_of(game)) is some(again) and identical(again, game)

  history_replays(game.puzzle, game.history, game.now)
}

proof fn history_replays(puzzle: Frozen<Puzzle>, history: History, now: Position) {
  require leads_to(puzzle.start, history, now)
  claim replayed(puzzle, steps_in(history)) is some(again)
    and identical(again, Game { puzzle, now, history })

  if history is :before(position, _, rest) { history_replays(puzzle, rest.value, position.value) }
}
