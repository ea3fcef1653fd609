// Whether a game can still be finished, and if not, how far it has to be undone.
import ./game { Game }
import ./rules { Position }
import ./solver { Route, Solver }

// `position` is the latest one in a game that can be finished, and `route` is the best way on from
// it. It takes `undos` undos to get there, so any more than 0 means a dead end.
pub data Outlook { undos: Size, position: Position, route: Route }

// In the last puzzle, this can take half a second.
pub fn Outlook.of(game: Game) -> Outlook {
  puzzle = game.puzzle
  var undone = copy game, undos: Size = 0, search = Solver.new()
  while undone.now != puzzle.start {
    if search.best_route(undone.now) is some(route) {
      return Outlook { undos, position: undone.now, route }
    }

    if not undone.undo() { panic("a game's history goes back to the start") }
    undos += 1
  }

  Outlook {
    undos,
    position: puzzle.start,
    route: Route { moves: puzzle.route, water: puzzle.target },
  }
}

// In a dead end, a move only adds to the undos that are needed. Anywhere else it takes a search.
pub fn Outlook.after_move(self) -> Outlook? {
  if @undos == 0 { none } else { Outlook { ..self, undos: @undos + 1 } }
}

// Undoing from a position that can be finished may undo a restart, so that takes a search too.
pub fn Outlook.after_undo(self) -> Outlook? {
  if @undos == 0 { none } else { Outlook { ..self, undos: @undos - 1 } }
}

// An outlook with the game that it was worked out for, so that it can be kept for later.
pub type Survey { game: Game, outlook: Outlook }

pub fn Survey.of(game: Game) -> Survey { Survey { game, outlook: Outlook.of(game) } }

// Returns none unless the survey applies. A route holds however its position was reached, but a
// count of undos needs the same history.
pub fn Survey.outlook_for(self, current: Game) -> Outlook? {
  if current.now == @outlook.position { return Outlook { ..@outlook, undos: 0 } }
  if current == @game { @outlook } else { none }
}
