// Slow, plain answers to compare with the program's. They share nothing with it but the rules for
// a single move.
import ./game { Game }
import ./keys
import ./rules { Move, Position }

const move_keys = "asdfgzxcvbjk12345"

// Tries every move, gates included, and returns whether any order of them finishes. The only
// positions that it skips are those that it has already met with at least as much in the reservoir.
pub fn can_finish(start: Position) -> Bool {
  moves = move_keys.char_list().filter_map(key => keys.move_for(start.canal.value, key))
  var most_left = Map<(List<Int>, List<Bool>, List<Size>), Int>(), todo = Deque<Position>()
  todo.push_back(start)
  while todo.pop_front() is some(position) {
    if position.is_solved() { return true }
    for move in moves {
      next = position.after_move(move) else continue
      key = (next.levels, next.is_open, next.places)
      if most_left.get(key) is some(left) and left >= next.reservoir { continue }
      most_left[key] = next.reservoir
      todo.push_back(next)
    }
  }

  false
}

// The fewest presses of U that reach a position that can be finished.
pub fn fewest_undos(game: Game) -> Size {
  var undone = copy game, undos: Size = 0
  while not can_finish(undone.now) {
    expect undone.undo()
    undos += 1
  }

  undos
}

// Makes a move the long way, by swinging each gate that a refusal names and trying again.
pub fn by_hand(start: Position, move: Move) -> Position? {
  var position = copy start
  loop {
    position.make_move(move) catch refusal {
      :gate_is_open(gate) | :gate_is_shut(_, gate) = refusal else return none
      position = try position.after_move(:gate(gate))
      continue
    }

    return position
  }
}
