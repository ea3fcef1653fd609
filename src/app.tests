import random
import ./solver
import ./tests/fixtures { AnyPuzzle, SmallPuzzle, press_keys, sitting_after }

// No route is nearly this long, so hints that get this far are going round in circles.
const max_hints = 300

// Asks for a hint and presses its key, until every boat is through. Each hint has to give the same
// forecast, which is that the player will have used `water`.
fn Sitting.follow_hints(edit self, water: Int) {
  for _ in 0..max_hints {
    if @game.now.is_solved() { break }
    @hint()
    [_, key, ..] = @notice.text.words().list() else panic("the hint names no key")
    expect @notice.text.starts_with("Press ")
    if water > @game.puzzle.target {
      expect @notice.text.contains("At best you'll use {words.volume(water)},")
    } else {
      expect not @notice.text.contains("At best")
    }

    @press(Char(key[0]))
    expect @notice.tone is :plain
  }

  expect @game.now.is_solved() and @game.now.water_used() == water and @least_water() == water
}

test "following the hints from the start meets every puzzle's target" {
  set_time_limit(120s)
  var sitting = sitting_after(each(1..=12))
  sitting.follow_hints(sitting.game.puzzle.target)
  sitting.hint()
  expect sitting.notice.text == "Every boat is through."
}

type Strays = Size where it <= 20

test "following the hints after straying from the route uses the water that they forecast" (
  number: AnyPuzzle,
  strays: Strays,
  seed: u64,
) {
  set_time_limit(120s)
  var sitting = sitting_after(number), rng = random.new(seed)
  route = sitting.game.puzzle.route_keys()
  press_keys(edit sitting, route[..rng.below(route.size)])
  typed = "asdfgzxcvbjk12345".char_list()
  for _ in 0..strays { sitting.press(typed[rng.below(typed.size)]) }

  if solver.best_route(sitting.game.now) is some(best) {
    expect best.water >= sitting.game.puzzle.target
    sitting.follow_hints(best.water)
  } else {
    sitting.hint()
    expect sitting.notice.text.starts_with("No way to finish: undo ")
  }
}

test "a hint that's remembered is the one that a new search gives" (
  number: SmallPuzzle,
  seed: u64,
) {
  set_time_limit(120s)
  var sitting = sitting_after(number), rng = random.new(seed)
  typed = "asdfzxcvjk1234asdzxc123uuuuhhhr".char_list()
  for _ in 0..100 {
    match typed[rng.below(typed.size)] {
      'h' => sitting.hint()
      key => press_keys(edit sitting, "{key}")
    }

    if sitting.outlook is some(known) { expect known == Outlook.of(sitting.game) }
  }
}
