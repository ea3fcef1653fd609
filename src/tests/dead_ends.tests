// The warning that a puzzle can no longer be finished.
import random
import /src/game { Game }
import /src/main
import /src/model
import /src/view
import ./fixtures { SmallPuzzle, down, told }
import ./player { Player, answer_question, undos_shown }

with view

test "a dead end is announced without asking, until it's undone" {
  set_time_limit(120s)
  var player = Player.new(12, (80, 22))
  screen = player.pauses_after("z")
  expect screen.contains("480 m³ runs from the west lock into the west river.")
  expect screen.contains("No way to finish: undo once.")
  expect not player.types("u").contains("No way")
}

test "a dead end is announced while no key is pressed" with main {
  run_as_written()
  Stdin.after(1s, "{down.repeat(7)}\ra3ad1")
  Stdin.after(3s, "qq")
  expect main.main() == 0 and Stdout.out.contains("No way to finish: undo once.")
}

test "in any play the warning comes when it's true, is never wrong, and changes nothing" (
  number: SmallPuzzle,
  seed: u64,
) {
  set_time_limit(120s)
  var player = Player.new(number, (80, 22)), rng = random.new(seed)

  // Some of these waste water, or bring boats face to face, so that dead ends are common.
  bursts = "a s d f z x c v j 1 2 3 4 m h u u uu r ru ?m wm q\r zxzx zxzxzxzx xczxczxc a3ad1".split(
    ' '
  ).list()
  for _ in 0..12 {
    screen = player.types(bursts[rng.below(bursts.size)])
    before = copy player.app.sitting()
    undos = model.fewest_undos(before.game)
    expect undos_shown(screen) == undos or undos_shown(screen) == 0
    if rng.below(2) == 0 { continue }

    expect undos_shown(player.pauses_after("")) == undos
    after = player.app.sitting()
    expect (after.game, after.best, told(after)) == (before.game, before.best, told(before))
  }
}

test "the warning and a hint count the moves made since, and a refusal is still shown in full" {
  set_time_limit(120s)
  var player = Player.new(12, (80, 22))
  expect undos_shown(player.pauses_after("za12a")) == 5
  player.reads_all_after('s')
  expect player.types("").contains("Gate S won't open") and undos_shown(player.types("")) == 5
  expect player.types("h").count("No way to finish: undo 5 times.") == 2
  expect player.types("uuuu").contains("No way to finish: undo once.")
  expect not player.types("u").contains("No way") and not player.pauses_after("").contains("No way")
}

test "a restart ends the warning, and undoing that brings it back, to stay after any other page" {
  set_time_limit(120s)
  var player = Player.new(12, (80, 22))
  expect not player.pauses_after("za12ar").contains("No way")
  expect undos_shown(player.pauses_after("u")) == 5
  for visit in ["q\r", "?m", "wm"] { expect undos_shown(player.types(visit)) == 5 }
}

test "stuck boats and a lack of water get a warning, but missing the target doesn't" {
  set_time_limit(120s)
  for (number, harmless, fatal) in [(8, "a3ad", "1"), (10, "x", "z")] {
    var player = Player.new(number, (80, 22))
    expect not player.pauses_after(harmless).contains("No way")
    expect player.pauses_after(fatal).contains("No way to finish: undo once.")
  }
}

test "a move that swings gates counts once in a dead end" {
  set_time_limit(120s)
  var player = Player.new(12, (80, 22))
  expect player.pauses_after("z12").contains("No way to finish: undo 3 times.")
  _ = player.types("uuu")
  expect player.app.sitting().game == Game.new(player.app.sitting().game.puzzle)
  screen = player.types("3cv3b4c3v3jkz312kj4x1c4122v12b124z4")
  expect screen.contains("You used 960 m³,") and screen.contains("exactly the target")
}

test "an answer that comes after the game has changed isn't shown" {
  var player = Player.new(8)
  _ = player.types("a3ad1")
  _ = player.waits(2)
  answer_question()
  _ = player.types(each("u", "d", "r", "q\x1b[A\r"))
  expect undos_shown(player.waits(2)) == 0
}

test "no warning shows on the way to the last puzzle's target, or once it's met" {
  set_time_limit(120s)
  var player = Player.new(12, (80, 22))
  for key in "g3gcvf3fbg4gcd3dvs3sjkza3aa1aa2akjf4fxs1scd4dd1ds2sd2dvf1ff2fbg1gg2gs4sza4".chars {
    expect not player.types("{key}").contains("No way")
  }

  screen = player.pauses_after("")
  expect screen.contains("You used 960 m³") and not screen.contains("No way")
}
