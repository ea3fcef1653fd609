// The state of the interface, and what the player can do to it. It knows nothing about the screen.
import ./game { Game }
import ./keys
import ./motion { Motion }
import ./outlook { Outlook, Survey }
import ./puzzles { Puzzle }
import ./rules { Move, Position }
import ./summer { Progress, Summer }
import ./words

// A finished puzzle shows its result in place of the last move, unless that move swung a gate. Its
// notice is then a `parting`, and both are shown. `pondering` stands in for a hint that isn't
// ready.
pub type Tone = welcome | plain | parting | pondering | hint | refusal

// What the player was last told.
pub data Notice { tone: Tone, text: Text }

// A puzzle that has been opened. It's kept as it was left.
pub type Sitting {
  pub readonly game: Game,
  pub readonly notice: Notice,
  // Whether a hint follows every move.
  is_coached: Bool,
  // The last change, for as long as the picture is still catching up with it.
  pub readonly motion: Motion? = none,
  // The player's finished game that used the least water. A save needs its moves, to show that the
  // result is a real one.
  pub readonly best: Game? = none,
  // This is none until the game, as it now stands, has been surveyed.
  pub readonly outlook: Outlook? = none,
  // Every survey so far, so that none has to be made twice.
  surveys: Frozen<List<Survey>> = Frozen.of([]),
}
  // The game, its history and the best result all come from legal moves.
  claim summer.is_earned(@game, @best)

  // A warning's number of undos leads to a position that can be finished, in the game as it now
  // stands. If the outlook gives no warning, this position can be.
  claim if @outlook is some(known) { outlook.shows_way_out(known, @game) }

  // Only a key, an undo or a restart changes the game.
  claim every pub method except [press, undo, restart] { identical(@game, old @game) }

  // Only a key changes the best result, so it stays after an undo or a restart.
  claim every pub method except [press] { identical(@best, old @best) }

pub fn Sitting.new(take puzzle: Frozen<Puzzle>, is_coached: Bool = false) -> Sitting {
  claim identical(result.game.now, (old puzzle).start) and result.best is none

  Sitting.resume(Progress.new(Game.new(puzzle), none), is_coached)
}

// Only the start is surveyed, which takes no search. A later position is left to the lookout.
pub fn Sitting.resume(progress: Progress, is_coached: Bool) -> Sitting {
  claim identical(result.game, progress.game) and identical(result.best, progress.best)

  notice = if progress.game.can_undo() {
    Notice { tone: :plain, text: "It's just as you left it." }
  } else {
    Notice { tone: :welcome, text: words.welcome }
  }

  var sitting = Sitting { game: progress.game, best: progress.best, notice, is_coached }
  sitting.learn(Survey.of(Game.new(sitting.game.puzzle)))
  sitting.coach()
  sitting
}

// Returns none if there's nothing to keep.
pub fn Sitting.progress(self) -> Progress? {
  claim if result is some(kept) {
    identical(kept.game, @game) and identical(kept.best, @best)
  } else {
    identical(@game, Game.new(@game.puzzle)) and @best is none
  }

  if @game.can_undo() or @best is not none { Progress.new(@game, @best) } else { none }
}

// The least water with which the player has finished.
pub fn Sitting.least_water(self) -> Int? { @best?.now.water_used() }

pub fn Sitting.score(self) -> words.Score? {
  words.Score { used: try @least_water(), target: @game.puzzle.target }
}

pub fn Sitting.is_in_hand(self) -> Bool {
  not @game.now.is_solved() and @game.now != @game.puzzle.start
}

fn Sitting.say(edit self, tone: Tone, text: Str) { @notice = Notice { tone, text } }

// Works the gate, paddle or boat that has this key, or says why it can't.
pub fn Sitting.press(edit self, key: Char) {
  // A key is refused exactly when it has no move that can be made.
  claim (@notice.tone is :refusal) == (after_key(old @game.now, key) is none)

  // It then changes nothing. Otherwise it takes that one turn, which one undo takes back.
  claim if after_key(old @game.now, key) is some(next) {
    identical(@game.now, next) and game.is_one_step_after(@game, old @game)
  } else {
    identical(@game, old @game) and identical(@best, old @best)
  }

  // A finish is kept as the best result unless an earlier one used less water.
  claim @least_water()
    == if after_key(old @game.now, key) is some(next) and next.is_solved() {
      min((old self).least_water() else next.water_used(), next.water_used())
    } else {
      (old self).least_water()
    }

  // Only the first puzzle's coach makes a key wait for a search.
  claim if not old @is_coached { Outlook.of never called }

  if keys.move_for(@game.now.canal.value, key) is some(move) {
    @take_turn(move)
  } else if keys.part_for(key) is some(part) {
    @say(:refusal, "This canal has no {part} {key.upper_ascii()}.")
  } else {
    @press_idle_key()
  }
}

pub fn Sitting.press_idle_key(edit self) {
  @say(:refusal, "That key does nothing here. Press ? for help.")
}

spec fn after_key(position: Position, key: Char) -> Position? {
  move = try keys.move_for(position.canal.value, key)
  if position.has(move) and not position.is_solved() {
    rules.after_turn(position, move)
  } else {
    none
  }
}

fn Sitting.take_turn(edit self, move: Move) {
  before = copy @game.now
  if before.is_solved() {
    return @say(:refusal, "Every boat is through. Press Enter to go on, or R to try again.")
  }

  @game.take_turn(move) catch refusal { return @say(:refusal, words.explain(refusal, before)) }
  proof game.one_more_undo(@game, old @game, @outlook?.undos else 0)
  @outlook = @outlook?.after_turn() else outlook.recall(@surveys.value, @game)
  @motion = Motion.of_move(before, move)
  @report(move, before)
  is_beaten = @least_water() is some(least) and least <= @game.now.water_used()
  if @game.now.is_solved() and not is_beaten { @best = @game }
}

fn Sitting.report(edit self, move: Move, before: Position) {
  advice = @coaching()
  has_swung_gates = move is not :gate(_) and before.is_open != @game.now.is_open
  is_parting = has_swung_gates and @game.now.is_solved()
  is_brief = is_parting or (has_swung_gates and advice.char_count() > words.row_length)
  text = words.describe(move, before, @game.now, is_brief) + advice
  @say(if is_parting { :parting } else { :plain }, text)
}

pub fn Sitting.undo(edit self) {
  claim every earlier: Game {
    if game.is_one_step_after(old @game, earlier) { identical(@game, earlier) }
  }

  claim identical(@game, old @game) or game.is_one_step_after(old @game, @game)

  if not @game.undo() { return @say(:refusal, "There's nothing to undo.") }
  proof game.one_more_undo(old @game, @game, max((@outlook?.undos else 0) - 1, 0))
  @outlook = @outlook?.after_undo() else outlook.recall(@surveys.value, @game)
  @motion = none
  @say(:plain, "Undone.")
  @coach()
}

pub fn Sitting.restart(edit self) {
  claim @game.now == @game.puzzle.start
  claim identical(@game, old @game) or game.is_one_step_after(@game, old @game)

  if @game.now == @game.puzzle.start { return @say(:refusal, "This is the start already.") }
  @game.restart()
  @outlook = outlook.recall(@surveys.value, @game)
  @motion = none
  @say(:plain, "Back to the start. U undoes that too.")
  @coach()
}

// Keeps a survey. It only becomes the outlook if it applies to the game as it now stands.
pub fn Sitting.learn(edit self, take survey: Survey) {
  if @outlook is none { @outlook = survey.outlook_for(@game) }
  @surveys.edit_value(surveys => surveys.push(survey))
}

// Returns none unless the game is known to be in a dead end.
pub fn Sitting.warning(self) -> Text? {
  undos = try @outlook?.undos
  if undos == 0 { none } else { words.dead_end(undos) }
}

pub fn Sitting.hint(edit self) {
  // Asking again makes no search.
  claim @outlook is not none
  claim if old @outlook is not none { Outlook.of never called }

  @say(:hint, @hint_text())
}

// Gives a hint if that takes no search, and otherwise says that one is coming.
pub fn Sitting.hint_when_ready(edit self) {
  claim Outlook.of never called

  if @outlook is none { @say(:pondering, "Working out a hint.") } else { @hint() }
}

fn Sitting.coach(edit self) { @notice.text.add(@coaching()) }

// What the coach adds to a notice, if anything.
fn Sitting.coaching(edit self) -> Text {
  if @is_coached and not @game.now.is_solved() { " {@hint_text()}" } else { "" }
}

// Gives the next move of the best way on from here, and says if that misses the target.
fn Sitting.hint_text(edit self) -> Text {
  if @outlook is none { @learn(Survey.of(@game)) }
  if @warning() is some(warning) { return "{warning} Or restart with R." }
  route = @outlook?.route else panic("a survey applies to its own game")
  move = route.moves.first() else return "Every boat is through."
  advice = words.advise(move, @game.now)
  if route.water <= @game.puzzle.target { return advice }
  "{advice} At best you'll use {words.volume(route.water)}, so undo to meet the target."
}

pub fn Sitting.next_frame(edit self) { @motion = (@motion else return).next_frame() }

// The program playing its own route to the target, by pressing the keys that a player would. It has
// a sitting of its own, so it leaves the player's game and results alone.
pub type Demonstration { pub sitting: Sitting, played: Size = 0 }

pub fn Demonstration.play_next(edit self) {
  key = @sitting.game.puzzle.route_keys().char_list().get(@played) else return
  @sitting.press(key)
  @sitting.notice.text.insert(0, "Key {key}. ")
  @played += 1
}

// `question` is the list, while it asks whether to forget the summer.
pub type Page = list | question | puzzle | help | demonstration(Demonstration)

pub type App {
  pub page: Page = :list,
  pub readonly selected: Size = 0,
  last_opened: Size? = none,
  // One for each puzzle. Opening a puzzle solves it, so that waits until it's wanted.
  pub readonly sittings: List<Sitting?>,
}
  // Going from page to page leaves each puzzle as it was, with its history and its best result.
  claim every method except [sitting, forget] {
    @sittings.size == (old @sittings).size
      and every at, kept in old @sittings { kept is none or identical(@sittings[at], kept) }
  }

pub fn App.new() -> App { App.resume(Summer {}) }

// Starts on the list, with the puzzle that was last opened chosen.
pub fn App.resume(kept: Summer) -> App {
  claim result.sittings.size == kept.puzzles.size
  claim every at, sitting in result.sittings { goes_on_from(sitting, kept.puzzles[at]) }

  var sittings = List<Sitting?>()
  for at, progress in kept.puzzles {
    sittings.push(
      if progress is some(made) { Sitting.resume(made, is_coached: at == 0) } else { none }
    )
  }

  App { selected: kept.last_opened else 0, last_opened: kept.last_opened, sittings }
}

spec fn goes_on_from(sitting: Sitting?, progress: Progress?) -> Bool {
  kept = progress else return sitting is none
  sitting is some(resumed)
    and identical(resumed.game, kept.game)
    and identical(resumed.best, kept.best)
}

pub fn App.summer(self) -> Summer {
  Summer { last_opened: @last_opened, puzzles: @sittings.map(sitting => sitting?.progress()) }
}

// Moves up or down the list, and round from one end to the other.
pub fn App.move_selection(edit self, step: Int) {
  @selected = (@selected + step).floor_mod(@sittings.size)
}

pub fn App.open_selected(edit self) {
  if @sittings[@selected] is none {
    puzzle = Frozen.of(Puzzle.new(puzzles.settings[@selected]))
    @sittings[@selected] = Sitting.new(puzzle, is_coached: @selected == 0)
  }

  @last_opened = @selected
  @page = :puzzle
}

pub fn App.show_list(edit self) { @page = :list }
pub fn App.ask_to_forget(edit self) { @page = :question }
pub fn App.show_help(edit self) { @page = :help }

pub fn App.show_demonstration(edit self) {
  @page = :demonstration(Demonstration { sitting: Sitting.new(@sitting().game.puzzle) })
}

// Goes on to the next puzzle, or to the list after the last one.
pub fn App.open_next(edit self) {
  if @selected + 1 == @sittings.size { return @show_list() }
  @selected += 1
  @open_selected()
}

pub fn App.forget(edit self) { self = App.resume(Summer { last_opened: 0 }) }

pub fn App.sitting(self) -> edit Sitting {
  @sittings[@selected] else panic("the selected puzzle hasn't been opened")
}
