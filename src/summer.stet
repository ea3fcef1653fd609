// All that's kept from one run to the next.
import ./game { Game }
import ./puzzles

// A puzzle's game as it was left, and the finished game that used the least water.
pub data Progress { game: Game, best: Game? }

pub data Summer {
  last_opened: Size? = none,
  // One for each puzzle, which is none if there's nothing to undo and no result.
  puzzles: List<Progress?> = puzzles.settings.map(_ => none),
}
