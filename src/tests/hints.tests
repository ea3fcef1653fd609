// Hints, and the first puzzle's coach.
import random
import /src/app { Sitting }
import /src/outlook { Outlook }
import /src/saver { Saver, Status }
import /src/solver
import /src/view
import /src/words
import ./fixtures { AnyPuzzle, SmallPuzzle, press_keys, sitting_after, told }
import ./player { Player }

with view

test "the first puzzle coaches each move, and later ones give a hint when asked" {
  var player = Player.new(1)
  expect player.types("").contains("Press A to open the gate.")
  expect player.types("a").contains("Gate A swings open. Press 1 to move Heron on.")

  player = Player.new(3)
  expect not player.types("s").contains("Press")
  expect player.types("h").contains("Press 3 to move Mabel on.")
  expect player.types("szxzh").contains("At best you'll use 780 m³")
}

test "the coach's advice after a wasted fill is shown to its end" {
  var player = Player.new(1)
  expect player.types("x").contains("so undo to meet the target.")
}

test "the coach, a hint and W still work each gate by its own key" {
  var player = Player.new(1, (80, 22))
  expect player.message_after("1")
    == "Gate A opens. Heron (1) moves into the lock. Press A to shut the gate."
  expect player.message_after("x")
    == "Gate A shuts. 200 m³ runs from the reservoir into the lock. Press S to open the gate."
  expect player.message_after("rax")
    == "Gate A shuts. 200 m³ runs into the lock. Press Z to let water from the lock into the river. At best you'll use 400 m³, so undo to meet the target."

  player = Player.new(2, (80, 22))
  expect player.message_after("z1h") == "Press A to shut the gate."
  _ = player.types("w")
  expect player.waits(55).contains("Key A. Gate A swings open.")
}

test "a hint says when the boats are stuck" {
  var player = Player.new(8)
  expect player.types("a3ad1h").contains("No way to finish: undo once. Or restart with R.")
}

test "while play isn't being saved, a hint comes from the lookout, unless another key is first" {
  var player = Player.new(3)
  Saver.report(Status { trouble: :disk(:full) })
  screen = player.types("sh")
  expect screen.contains("Not saved") and screen.contains("Working out a hint.")
  (typed, message) = each(
    ("", "Press 3 to move Mabel on."),
    ("?m", "Press 3 to move Mabel on."),
    ("8", "This canal has no boat 8."),
  )
  expect player.pauses_after(typed).contains(message)
}

test "following the hints meets the target" {
  for number in 1..=9 {
    var player = Player.new(number)
    for _ in 0..player.route().size {
      _ = player.types("h")
      _ = player.types(copy told(player.app.sitting()).text["Press ".size..][..1])
    }

    expect player.types("").contains("exactly the target")
  }
}

// No route is nearly this long, so hints that get this far are going round in circles.
const max_hints = 300

// Asks for a hint and presses its key, until every boat is through. Each hint has to give the same
// forecast, which is that the player will have used `water`, and leave no gate to swing by itself.
fn Sitting.follow_hints(edit self, water: Int) {
  for _ in 0..max_hints {
    if @game.now.is_solved() { break }
    @hint()
    advice = told(self).text
    [_, key, ..] = advice.words().list() else panic("the hint names no key")
    expect advice.starts_with("Press ")
    if water > @game.puzzle.target {
      expect advice.contains("At best you'll use {words.volume(water)},")
    } else {
      expect not advice.contains("At best")
    }

    @press(Char(key[0]))
    expect @outcome is :took_turn(move, before)
      and (move is :gate(_) or before.is_open == @game.now.is_open)
  }

  expect @game.now.is_solved() and @game.now.water_used() == water and @least_water() == water
}

test "following the hints from the start meets every puzzle's target" {
  set_time_limit(120s)
  var sitting = sitting_after(each(1..=12))
  sitting.follow_hints(sitting.game.puzzle.target)
  sitting.hint()
  expect told(sitting).text == words.verdict(sitting.game.puzzle.target, sitting.game.puzzle.target)
}

type Strays = Size where it <= 20

test "following the hints after straying from the route uses the water that they forecast" (
  number: AnyPuzzle,
  strays: Strays,
  seed: u64,
) {
  set_time_limit(120s)
  var sitting = sitting_after(number), rng = random.new(seed)
  route = sitting.game.puzzle.route_keys()
  press_keys(edit sitting, route[..rng.below(route.size)])
  typed = "asdfgzxcvbjk12345".char_list()
  for _ in 0..strays { sitting.press(typed[rng.below(typed.size)]) }

  if solver.best_route(sitting.game.now) is some(best) {
    expect best.water >= sitting.game.puzzle.target
    sitting.follow_hints(best.water)
  } else {
    sitting.hint()
    expect told(sitting).text.starts_with("No way to finish: undo ")
  }
}

test "a hint that's remembered is the one that a new search gives" (
  number: SmallPuzzle,
  seed: u64,
) {
  set_time_limit(120s)
  var sitting = sitting_after(number), rng = random.new(seed)
  typed = "asdfzxcvjk1234asdzxc123uuuuhhhr".char_list()
  for _ in 0..100 {
    match typed[rng.below(typed.size)] {
      'h' => sitting.hint()
      key => press_keys(edit sitting, "{key}")
    }

    if sitting.outlook is some(known) { expect known == Outlook.of(sitting.game) }
  }
}
