// All that's kept from one run to the next, and the bytes that it's saved as.
import bytes { Bytes }
import crc
import ./game { Game, Step }
import ./puzzles { Puzzle }

// A puzzle's game as it was left, and the finished game that used the least water.
pub type Progress { pub readonly game: Game, pub readonly best: Game? }
  claim is_earned(@game, @best)

pub fn Progress.new(take left: Game, take best: Game?) -> Progress {
  proved require is_earned(left, best)

  Progress { game: left, best }
}

// Legal moves from the puzzle's start give the game and its history, and they give the best result.
pub spec fn is_earned(left: Game, best: Game?) -> Bool {
  game.is_legal(left)
    and if best is some(finished) {
      game.is_legal(finished)
        and finished.now.is_solved()
        and identical(finished.puzzle, left.puzzle)
    }
}

pub data Summer {
  last_opened: Size? = none,
  // One for each puzzle, which is none if there's nothing to undo and no result.
  puzzles: List<Progress?> = puzzles.settings.map(_ => none),
}

// A save holds no position and no figure, but only steps. Loading plays them by the rules.
data SavedSummer { last_opened: Size?, puzzles: List<SavedProgress?> }
data SavedProgress { game: List<Step>, best: List<Step>? }

SavedSummer is Bytes { is_saved = true }

const checksum_size = 4

pub fn Summer.encode(self) -> List<u8> {
  saved = SavedSummer {
    last_opened: @last_opened,
    puzzles: @puzzles.map(progress => progress?.to_saved()),
  }

  with_checksum(bytes.encode(saved))
}

// Without this, damage that happened to leave legal moves would change a game unnoticed.
fn with_checksum(body: [u8]) -> List<u8> { concat([body, crc.crc32(0, body).be_bytes()]) }

// Returns none if the save is damaged.
pub fn decode(contents: [u8]) -> Summer? {
  // Each game is one of the puzzle that it's listed under.
  claim if result is some(loaded) { is_in_order(loaded) }

  body = try contents.slice(0, contents.size - checksum_size)
  if with_checksum(body) != contents { return none }

  saved = try bytes.try_decode<SavedSummer>(body)
  count = puzzles.settings.size
  if saved.puzzles.size != count or (saved.last_opened else 0) >= count { return none }

  var loaded = Summer { last_opened: saved.last_opened }
  for at, entry in saved.puzzles {
    progress = entry else continue
    loaded.puzzles[at] = try progress.replay(Frozen.of(Puzzle.new(puzzles.settings[at])))
  }

  loaded
}

spec fn is_in_order(kept: Summer) -> Bool {
  kept.puzzles.size == puzzles.settings.size
    and (kept.last_opened else 0) < kept.puzzles.size
    and every at, entry in kept.puzzles {
      if entry is some(progress) {
        identical(progress.game.puzzle.value, Puzzle.new(puzzles.settings[at]))
      }
    }
}

fn Progress.to_saved(self) -> SavedProgress {
  SavedProgress { game: @game.steps(), best: @best?.steps() }
}

fn SavedProgress.replay(self, puzzle: Frozen<Puzzle>) -> Progress? {
  left = try game.replay(puzzle, @game)
  steps = @best else return Progress { game: left, best: none }
  best = try game.replay(puzzle, steps)
  if best.now.is_solved() { Progress { game: left, best } } else { none }
}

// Whatever has been played in a puzzle, what's saved of it loads as the same game, undo history and
// best result.
pub proof fn loads_as_saved(progress: Progress) {
  claim if progress.to_saved() returns saved {
    if saved.replay(progress.game.puzzle) returns loaded {
      loaded is some(same) and identical(same, progress)
    }
  }

  // The best result is a game too, and comes back for the same reason.
  game.replays_exactly(progress.game)
  if progress.best is some(best) { game.replays_exactly(best) }
}

claim every saved: SavedSummer { bytes.try_decode<SavedSummer>(bytes.encode(saved)) == saved }
