// The state of the interface, and what the player can do to it. It knows nothing about the screen.
part hints

import cores
import ./game { Game }
import ./keys
import ./lookout { Lookout }
import ./motion { Motion }
import ./outlook { Outlook, Survey }
import ./puzzles { Puzzle }
import ./rules { Move, Position, Refusal }
import ./saver
import ./summer { Progress, Summer }
import ./words

// What the last key in a puzzle came to. messages.stet decides what the player is told of it.
pub type Outcome =
  | opened
  | resumed
  | took_turn(move: Move, before: Frozen<Position>)
  | undone
  | restarted
  | asked_for_hint
  | refused(Objection)

// Why a key changed nothing.
pub type Objection =
  | against_rules(Refusal)
  | no_such_move(key: Char)
  | idle_key
  | finished
  | nothing_to_undo
  | at_start

// A puzzle that has been opened. It's kept as it was left.
pub type Sitting {
  pub readonly game: Game,
  pub readonly outcome: Outcome,
  // Whether a hint follows every move.
  pub readonly is_coached: Bool,
  // The last change, for as long as the picture is still catching up with it.
  pub readonly motion: Motion? = none,
  // The player's finished game that used the least water. A save needs its moves, to show that the
  // result is a real one.
  pub readonly best: Game? = none,
  // This is none until the game, as it now stands, has been surveyed.
  pub readonly outlook: Outlook? = none,
  // Every survey so far, so that none has to be made twice.
  surveys: Frozen<List<Survey>> = Frozen.of([]),
}
  // The game, its history and the best result all come from legal moves.
  claim summer.is_earned(@game, @best)

  // A warning's number of undos leads to a position that can be finished, in the game as it now
  // stands. If the outlook gives no warning, this position can be.
  claim if @outlook is some(known) { outlook.shows_way_out(known, @game) }

  // Only a key, an undo or a restart changes the game.
  claim every pub method except [press, undo, restart] { identical(@game, old @game) }

  // Only a key changes the best result, so it stays after an undo or a restart.
  claim every pub method except [press] { identical(@best, old @best) }

pub fn Sitting.new(take puzzle: Frozen<Puzzle>, is_coached: Bool = false) -> Sitting {
  claim identical(result.game.now, (old puzzle).start) and result.best is none

  Sitting.resume(Progress.new(Game.new(puzzle), none), is_coached)
}

// Only the start is surveyed, which takes no search. A later position is left to the lookout.
pub fn Sitting.resume(progress: Progress, is_coached: Bool) -> Sitting {
  claim identical(result.game, progress.game) and identical(result.best, progress.best)

  outcome = if progress.game.can_undo() { Outcome.resumed } else { Outcome.opened }
  var sitting = Sitting { game: progress.game, best: progress.best, outcome, is_coached }
  sitting.learn(Survey.of(Game.new(sitting.game.puzzle)))
  sitting.coach()
  sitting
}

// Returns none if there's nothing to keep.
pub fn Sitting.progress(self) -> Progress? {
  claim if result is some(kept) {
    identical(kept.game, @game) and identical(kept.best, @best)
  } else {
    identical(@game, Game.new(@game.puzzle)) and @best is none
  }

  if @game.can_undo() or @best is not none { Progress.new(@game, @best) } else { none }
}

// The least water with which the player has finished.
pub fn Sitting.least_water(self) -> Int? { @best?.now.water_used() }

pub fn Sitting.score(self) -> words.Score? {
  words.Score { used: try @least_water(), target: @game.puzzle.target }
}

pub fn Sitting.is_in_hand(self) -> Bool {
  not @game.now.is_solved() and @game.now != @game.puzzle.start
}

// Works the gate, paddle or boat that has this key, or records why it can't.
pub fn Sitting.press(edit self, key: Char) {
  // A key is refused exactly when it has no move that can be made.
  claim (@outcome is :refused(_)) == (after_key(old @game.now, key) is none)

  // It then changes nothing. Otherwise it takes that one turn, which one undo takes back.
  claim if after_key(old @game.now, key) is some(next) {
    identical(@game.now, next) and game.is_one_step_after(@game, old @game)
  } else {
    identical(@game, old @game) and identical(@best, old @best)
  }

  // A finish is kept as the best result unless an earlier one used less water.
  claim @least_water()
    == if after_key(old @game.now, key) is some(next) and next.is_solved() {
      min((old self).least_water() else next.water_used(), next.water_used())
    } else {
      (old self).least_water()
    }

  // Only the first puzzle's coach makes a key wait for a search.
  claim if not old @is_coached { Outlook.of never called }

  if keys.move_for(@game.now.canal.value, key) is some(move) {
    @take_turn(move)
  } else {
    @refuse(:no_such_move(key))
  }
}

// For a key that isn't a character, such as an arrow.
pub fn Sitting.press_idle_key(edit self) { @refuse(:idle_key) }

fn Sitting.refuse(edit self, objection: Objection) { @outcome = :refused(objection) }

spec fn after_key(position: Position, key: Char) -> Position? {
  move = try keys.move_for(position.canal.value, key)
  if position.has(move) and not position.is_solved() {
    rules.after_turn(position, move)
  } else {
    none
  }
}

fn Sitting.take_turn(edit self, move: Move) {
  if @game.now.is_solved() { return @refuse(:finished) }
  before = Frozen.of(@game.now)
  @game.take_turn(move) catch refusal { return @refuse(:against_rules(refusal)) }
  proof game.one_more_undo(@game, old @game, @outlook?.undos else 0)
  @outlook = @outlook?.after_turn() else outlook.recall(@surveys.value, @game)
  @motion = Motion.of_move(before.value, move)
  @outcome = :took_turn(move, before)
  @coach()
  is_beaten = @least_water() is some(least) and least <= @game.now.water_used()
  if @game.now.is_solved() and not is_beaten { @best = @game }
}

pub fn Sitting.undo(edit self) {
  claim every earlier: Game {
    if game.is_one_step_after(old @game, earlier) { identical(@game, earlier) }
  }

  claim identical(@game, old @game) or game.is_one_step_after(old @game, @game)

  if not @game.undo() { return @refuse(:nothing_to_undo) }
  proof game.one_more_undo(old @game, @game, max((@outlook?.undos else 0) - 1, 0))
  @outlook = @outlook?.after_undo() else outlook.recall(@surveys.value, @game)
  @motion = none
  @outcome = :undone
  @coach()
}

pub fn Sitting.restart(edit self) {
  claim @game.now == @game.puzzle.start
  claim identical(@game, old @game) or game.is_one_step_after(@game, old @game)

  if @game.now == @game.puzzle.start { return @refuse(:at_start) }
  @game.restart()
  @outlook = outlook.recall(@surveys.value, @game)
  @motion = none
  @outcome = :restarted
  @coach()
}

pub fn Sitting.next_frame(edit self) { @motion = (@motion else return).next_frame() }

// The program playing its own route to the target, by pressing the keys that a player would. It has
// a sitting of its own, so it leaves the player's game and results alone.
pub type Demonstration { pub sitting: Sitting, route: Text, played: Size = 0 }

fn Demonstration.new(puzzle: Frozen<Puzzle>) -> Demonstration {
  Demonstration { sitting: Sitting.new(puzzle), route: puzzle.route_keys() }
}

pub fn Demonstration.play_next(edit self) {
  key = @route.get(@played) else return
  @sitting.press(Char(key))
  @played += 1
}

pub fn Demonstration.last_key(self) -> Char? { Char(try @route.get(@played - 1)) }

// `question` is the list, while it asks whether to forget the summer.
pub type Page = list | question | puzzle | help | demonstration(Demonstration)

pub type App {
  pub page: Page = :list,
  pub readonly selected: Size = 0,
  last_opened: Size? = none,
  // One for each puzzle. Opening a puzzle solves it, so that waits until it's wanted.
  pub readonly sittings: List<Sitting?>,
}
  // Going from page to page leaves each puzzle as it was, with its history and its best result.
  claim every method except [sitting, forget] {
    @sittings.size == (old @sittings).size
      and every at, kept in old @sittings { kept is none or identical(@sittings[at], kept) }
  }

pub fn App.new() -> App { App.resume(Summer {}) }

// Starts on the list, with the puzzle that was last opened chosen.
pub fn App.resume(kept: Summer) -> App {
  claim result.sittings.size == kept.puzzles.size
  claim every at, sitting in result.sittings { goes_on_from(sitting, kept.puzzles[at]) }

  var sittings = List<Sitting?>()
  for at, progress in kept.puzzles {
    sittings.push(
      if progress is some(made) { Sitting.resume(made, is_coached: at == 0) } else { none }
    )
  }

  App { selected: kept.last_opened else 0, last_opened: kept.last_opened, sittings }
}

spec fn goes_on_from(sitting: Sitting?, progress: Progress?) -> Bool {
  kept = progress else return sitting is none
  sitting is some(resumed)
    and identical(resumed.game, kept.game)
    and identical(resumed.best, kept.best)
}

pub fn App.summer(self) -> Summer {
  Summer { last_opened: @last_opened, puzzles: @sittings.map(sitting => sitting?.progress()) }
}

// Moves up or down the list, and round from one end to the other.
pub fn App.move_selection(edit self, step: Int) {
  @selected = (@selected + step).floor_mod(@sittings.size)
}

pub fn App.open_selected(edit self) { @open(@selected) }

// Goes on to the next puzzle, or to the list after the last one.
pub fn App.open_next(edit self) {
  if @selected + 1 == @sittings.size { @show_list() } else { @open(@selected + 1) }
}

// A puzzle is solved when it's first opened. That's done on another thread, so that saving goes on
// meanwhile, and a signal leaves the puzzle unopened.
fn App.open(edit self, at: Size) {
  if @sittings[at] is none {
    puzzle = cores.compute(() => Frozen.of(Puzzle.new(puzzles.settings[at]))) else return
    @sittings[at] = Sitting.new(puzzle, is_coached: at == 0)
  }

  (@selected, @last_opened, @page) = (at, at, :puzzle)
}

pub fn App.show_list(edit self) { @page = :list }
pub fn App.ask_to_forget(edit self) { @page = :question }
pub fn App.show_help(edit self) { @page = :help }

pub fn App.show_demonstration(edit self) {
  @page = :demonstration(Demonstration.new(@sitting().game.puzzle))
}

pub fn App.forget(edit self) { self = App.resume(Summer { last_opened: 0 }) }

pub fn App.sitting(self) -> edit Sitting {
  @sittings[@selected] else panic("the selected puzzle hasn't been opened")
}
