import ./tests/fixtures { game_after }

with Lookout = Desk.new()

// Asks as the screen does, until there's an answer.
fn undos_needed(asked: Game) -> Size? {
  for _ in 0..50 {
    if Lookout.ask(asked) is some(survey) { return survey.outlook_for(asked)?.undos }
    _ = tasks.sleep(40ms)
  }

  none
}

test "the latest question is answered, whenever it replaces the one before" {
  run_as_written()
  games = [game_after(8, "a3ad"), game_after(8, "a3ad1"), game_after(8, "a3ad1d")]
  (first, second, yields) = (each(0..3), each(0..3), each(0..4))
  undos = keep_watch(() => {
    _ = Lookout.ask(games[first])
    for _ in 0..yields { _ = tasks.yield_now() }
    undos_needed(games[second])
  })

  expect undos == second
}
