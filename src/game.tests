import ./tests/fixtures { game_after }

test "undo goes back through every move and a restart, and skips refused moves" {
  var game = game_after(7), seen = List<Position>()
  for move in copy game.puzzle.route {
    seen.push(game.now)
    game.take_turn(move)
  }

  expect game.take_turn(:boat(0)) fails :has_arrived(0)
  seen.push(game.now)
  game.restart()
  expect game.now == seen[0]

  for position in reverse seen { expect game.undo() and game.now == position }
  expect not game.undo()
}

test "undo has no limit" {
  var game = game_after(1), undone = 0
  for _ in 0..300_000 { game.take_turn(:gate(0)) }

  // A long history can be dropped, too.
  for _ in 0..100_000 {
    if game.undo() { undone += 1 }
  }

  expect undone == 100_000
}

test "playing a game's steps again gives the same game, with its whole history" {
  var game = game_after(7)
  for move in copy game.puzzle.route { game.take_turn(move) }
  game.restart()
  game.take_turn(:gate(0))
  game.take_turn(:gate(0))
  expect game.undo()

  expect game.steps().last_items(2) == [Step.restart, Step.move(:gate(0))]
  expect replay(game.puzzle, game.steps()) == game
}

test "steps that a player couldn't have taken give no game" {
  puzzle = copy game_after(1).puzzle
  finish = puzzle.route.map(move => Step.move(move))
  expect replay(puzzle, finish) is not none

  expect replay(puzzle, [:move(:gate(1))]) is none  // The levels differ.
  expect replay(puzzle, [:move(each(Move.gate(2), Move.paddle(2), Move.boat(1)))]) is none
  expect replay(puzzle, [:move(:boat(0)), :move(:boat(0))]) is none
  expect replay(puzzle, [:restart]) is none
  expect replay(puzzle, finish + [Step.move(:gate(1))]) is none
}
