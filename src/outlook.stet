// Whether a game can still be finished, and if not, how far it has to be undone.
import ./game { Game }
import ./rules { Position }
import ./solver { Route, Solver }

// `position` is the latest one in a game that can be finished, and `route` is the best way on from
// it. It takes `undos` undos to get there, so any more than 0 means a dead end.
pub data Outlook { undos: Size, position: Position, route: Route }

// In the last puzzle, this can take half a second.
pub fn Outlook.of(game: Game) -> Outlook {
  puzzle = game.puzzle
  var undone = copy game, undos: Size = 0, search = Solver.new()
  while undone.now != puzzle.start {
    if search.best_route(undone.now) is some(route) {
      return Outlook { undos, position: undone.now, route }
    }

    if not undone.undo() { panic("a game's history goes back to the start") }
    undos += 1
  }

  Outlook {
    undos,
    position: puzzle.start,
    route: Route { moves: puzzle.route, water: puzzle.target },
  }
}
