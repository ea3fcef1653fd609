// Whether a game can still be finished, and if not, how far it has to be undone.
import ./game { Game }
import ./rules { Position }
import ./solver { Route, Solver }

// `position` is the latest one in a game that can be finished, and `route` is the best way on from
// it. It takes `undos` undos to get there, so any more than 0 means a dead end.
pub data Outlook { undos: Size, position: Position, route: Route }

// Undoing as often as the outlook says reaches a position from which its route finishes.
pub spec fn shows_way_out(outlook: Outlook, current: Game) -> Bool {
  game.after_undos(current, outlook.undos) is some(earlier)
    and identical(earlier.now, outlook.position)
    and solver.finishes_with(outlook.position, outlook.route.moves, outlook.route.water)
}

// In the last puzzle, this can take half a second.
pub fn Outlook.of(current: Game) -> Outlook {
  claim shows_way_out(result, current)

  puzzle = current.puzzle
  var undone = copy current, undos: Size = 0, search = Solver.new()
  while undone.now != puzzle.start {
    invariant game.after_undos(current, undos) is some(earlier) and identical(earlier, undone)

    if search.best_route(undone.now) is some(route) {
      return Outlook { undos, position: undone.now, route }
    }

    if not undone.undo() { panic("a game's history goes back to the start") }
    undos += 1
  }

  Outlook {
    undos,
    position: puzzle.start,
    route: Route { moves: puzzle.route, water: puzzle.target },
  }
}

// In a dead end, a turn only adds to the undos that are needed. Anywhere else it takes a search.
pub fn Outlook.after_turn(self) -> Outlook? {
  if @undos == 0 { none } else { Outlook { ..self, undos: @undos + 1 } }
}

// Undoing from a position that can be finished may undo a restart, so that takes a search too.
pub fn Outlook.after_undo(self) -> Outlook? {
  if @undos == 0 { none } else { Outlook { ..self, undos: @undos - 1 } }
}

// An outlook with the game that it was worked out for, so that it can be kept for later.
pub type Survey { game: Game, outlook: Outlook }
  claim shows_way_out(@outlook, @game)

pub fn Survey.of(current: Game) -> Survey { Survey { game: current, outlook: Outlook.of(current) } }

// Returns none unless the survey applies. A route holds however its position was reached, but a
// count of undos needs the same history.
pub fn Survey.outlook_for(self, current: Game) -> Outlook? {
  claim if result is some(outlook) { shows_way_out(outlook, current) }

  if current.now == @outlook.position { return Outlook { ..@outlook, undos: 0 } }
  if current == @game { @outlook } else { none }
}

pub fn recall(surveys: [Survey], current: Game) -> Outlook? {
  claim if result is some(outlook) { shows_way_out(outlook, current) }

  for survey in surveys {
    if survey.outlook_for(current) is some(outlook) { return outlook }
  }

  none
}
