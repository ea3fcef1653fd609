import random
import ./app { App }
import ./tests/fixtures { press_keys, small_puzzles }

// Wanders among the small puzzles, and finishes some of them. test/save.stet saves all twelve.
fn summer_of_play(seed: u64) -> Summer {
  var played = App.new(), rng = random.new(seed)
  typed = "asdfzxcvjk1234uur".char_list()
  for _ in 0..6 {
    played.move_selection(rng.below(small_puzzles) - played.selected)
    played.open_selected()
    edit sitting = played.sitting()
    if rng.below(2) == 0 {
      press_keys(edit sitting, "r{sitting.game.puzzle.route_keys()}")
    }

    for _ in 0..rng.below(30) { press_keys(edit sitting, "{typed[rng.below(typed.size)]}") }
  }

  played.summer()
}

test "after any play, saving and loading changes no game, history or result" (seed: u64) {
  set_time_limit(120s)
  played = summer_of_play(seed)
  expect App.resume(try decode(played.encode())).summer() == played
}

expect decode(Summer {}.encode()) == Summer {}

test "a save that's cut short, added to or changed in any byte is damaged" {
  contents = summer_of_play(1).encode()
  expect decode(contents + [0]) is none
  for at in 0..contents.size {
    var changed = copy contents
    changed[at] ^= 1
    expect decode(changed) is none and decode(contents[..at]) is none
  }
}

// A save with a good checksum, which has this for the first puzzle.
fn forged(first: SavedProgress, last_opened: Size = 0, count: Size = 12) -> List<u8> {
  var entries = List<SavedProgress?>.filled(count, none)
  entries[0] = first
  with_checksum(bytes.encode(SavedSummer { last_opened, puzzles: entries }))
}

fn first_route() -> List<Step> {
  Puzzle.new(puzzles.settings[0]).route.map(move => Step.move(move))
}

test "a save with a good checksum is still damaged if legal moves couldn't give it" {
  route = first_route()
  sound = SavedProgress { game: route, best: route }
  expect decode(forged(sound)) is not none
  expect decode(forged(SavedProgress { game: copy route[1..], best: copy route[1..] })) is not none

  expect decode(forged(sound, last_opened: 12)) is none
  expect decode(forged(sound, count: each(11, 13))) is none
  expect decode(forged(SavedProgress { ..sound, game: copy route[2..] })) is none
  expect decode(forged(SavedProgress { ..sound, best: copy route[2..] })) is none
  expect decode(forged(SavedProgress { ..sound, best: copy route[..route.size - 1] })) is none
}

test "no steps make loading panic" (first: SavedProgress) { _ = decode(forged(first)) }
test "nor do any bytes" (body: List<u8>) { _ = decode(with_checksum(body)) }
