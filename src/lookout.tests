import ./keys
import ./puzzles { Puzzle }

with Lookout = Desk.new()

fn game_after(typed: Str) -> Game {
  var played = Game.new(Frozen.of(Puzzle.new(puzzles.settings[7])))
  for key in typed.chars {
    played.play(keys.move_for(played.now.canal.value, key) else panic("{key} makes no move"))
  }

  played
}

// Asks as the screen does, until there's an answer.
fn undos_needed(asked: Game) -> Size? {
  for _ in 0..50 {
    if Lookout.ask(asked) is some(survey) { return survey.outlook_for(asked)?.undos }
    _ = tasks.sleep(40ms)
  }

  none
}

test "the latest question is answered, whenever it replaces the one before" {
  run_as_written()
  games = [game_after("a3ad"), game_after("a3ad1"), game_after("a3ad1d")]
  (first, second, yields) = (each(0..3), each(0..3), each(0..4))
  undos = keep_watch(() => {
    _ = Lookout.ask(games[first])
    for _ in 0..yields { _ = tasks.yield_now() }
    undos_needed(games[second])
  })

  expect undos == second
}
