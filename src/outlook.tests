import random
import ./canal { Boat, Heading, Length, LockPlan, Plan }
import ./keys
import ./model
import ./puzzles { Puzzle, Setting }
import ./tests/fixtures { game_after, sitting_of, start_of }

fn undos_after(number: Size, typed: Str) -> Size { Outlook.of(game_after(number, typed)).undos }

test "boats that meet in a staircase are a dead end, though no water has been used" {
  expect undos_after(8, "a3ad") == 0 and undos_after(8, "a3ad1") == 1
}

test "missing the target isn't a dead end, but running short of water is" {
  expect undos_after(10, "x") == 0 and undos_after(10, "xz") == 1
}

test "every move in a dead end counts, but not a refused key or what came before a restart" {
  expect undos_after(8, "a3ad1dd22a") == 4
  expect undos_after(8, "a3ad1ddr") == 0 and undos_after(8, "a3ad1ddra3ad1") == 1
}

test "a dead end can be any number of moves deep" {
  expect undos_after(8, "{"a".repeat(20_000)}a3ad1{"d".repeat(20_000)}") == 20_001
}

// Refused keys are skipped. Unlike a player, this can go on after a finish, or restart at the
// start.
fn Game.types(edit self, typed: Str) {
  for key in typed.chars {
    if key == 'r' {
      @restart()
    } else if keys.move_for(@now.canal.value, key) is some(move) {
      @take_turn(move) catch _ {}
    }
  }
}

type Ponds = Size where it <= 2
type Berths = Size where 1 <= it <= 3
type Spare = Size where it <= 12
type Tries = Size where it <= 120

test "on any small hill, it counts the undos that trying every move does" (
  ponds: Ponds,
  is_full: Bool,
  has_staircase: Bool,
  boats: [(Length, Heading); 3],
  berths: Berths,
  spare: Spare,
  tries: Tries,
  seed: u64,
) {
  set_time_limit(120s)
  plan = Plan {
    west: [LockPlan { rise: 4, is_full, ponds }],
    east: List.filled(if has_staircase { 2 } else { 1 }, LockPlan { rise: 3 }),
    boats: boats.map(((length, heading)) => Boat { name: "", length, heading }),
    berths,
    reservoir: 100,
  }

  // The reservoir has little more than the target, so that waste soon leads to a dead end.
  setting = Setting { name: "", date: "", lesson: "", plan }
  reservoir = Size(Puzzle.new(setting).target + spare)
  var played = sitting_of(Setting { ..setting, plan: Plan { ..plan, reservoir } }).game
  var rng = random.new(seed)
  typed = "asdfgzxcvbjk123123asdfgzxcvbjk123123r".char_list()
  for _ in 0..tries { played.types("{typed[rng.below(typed.size)]}") }

  found = Outlook.of(played)
  expect found.undos == model.fewest_undos(played)
  for _ in 0..found.undos { expect played.undo() }
  expect played.now == found.position and solver.best_route(played.now) == found.route
}

test "a solver that has found a route can be asked again" {
  start = start_of(4)
  var reused = Solver.new()
  expect reused.best_route(start) is some(first) and reused.best_route(start) == first
}
