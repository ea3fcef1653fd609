// The state of the interface, and what the player can do to it. It knows nothing about the screen.
import ./game { Game }
import ./keys
import ./motion { Motion }
import ./puzzles { Puzzle }
import ./rules { Move }
import ./words

pub type Tone = plain | refusal

// What the player was last told.
pub data Notice { tone: Tone, text: Text }

// A puzzle that has been opened. It's kept as it was left until the program ends.
pub type Sitting {
  pub readonly game: Game,
  pub readonly notice: Notice = Notice { tone: :plain, text: "" },
  // The last change, for as long as the picture is still catching up with it.
  pub readonly motion: Motion? = none,
  // The least water with which the player has finished.
  pub readonly best: Int? = none,
}

pub fn Sitting.new(setting: puzzles.Setting) -> Sitting {
  Sitting { game: Game.new(Frozen.of(Puzzle.new(setting))) }
}

fn Sitting.say(edit self, tone: Tone, text: Str) { @notice = Notice { tone, text } }

// Works the gate, paddle or boat that has this key, or says why it can't.
pub fn Sitting.press(edit self, key: Char) {
  if keys.move_for(@game.now.canal.value, key) is some(move) {
    @play(move)
  } else if keys.part_for(key) is some(part) {
    @say(:refusal, "This canal has no {part} {key.upper_ascii()}.")
  } else {
    @say(:refusal, "That key does nothing here. Press ? for help.")
  }
}

fn Sitting.play(edit self, move: Move) {
  before = copy @game.now
  if before.is_solved() {
    return @say(:refusal, "Every boat is through. Press Enter to go on, or R to try again.")
  }

  @game.play(move) catch refusal { return @say(:refusal, words.explain(refusal, before)) }
  @motion = Motion.of_move(before, move)
  @say(:plain, words.describe(move, before, @game.now))
  if @game.now.is_solved() {
    used = @game.now.water_used()
    @best = min(@best else used, used)
  }
}

pub fn Sitting.undo(edit self) {
  if not @game.undo() { return @say(:refusal, "There's nothing to undo.") }
  @motion = none
  @say(:plain, "Undone.")
}

pub fn Sitting.restart(edit self) {
  if @game.now == @game.puzzle.start { return @say(:refusal, "This is the start already.") }
  @game.restart()
  @motion = none
  @say(:plain, "Back to the start. U undoes that too.")
}

pub fn Sitting.next_frame(edit self) { @motion = (@motion else return).next_frame() }

pub type Page = list | puzzle

pub type App {
  pub readonly page: Page = :list,
  pub readonly selected: Size = 0,
  // One for each puzzle. Opening a puzzle solves it, so that waits until it's wanted.
  pub readonly sittings: List<Sitting?>,
}

pub fn App.new() -> App { App { sittings: puzzles.settings.map(_ => none) } }

// Moves up or down the list, and round from one end to the other.
pub fn App.move_selection(edit self, step: Int) {
  @selected = (@selected + step).floor_mod(@sittings.size)
}

pub fn App.open_selected(edit self) {
  if @sittings[@selected] is none {
    @sittings[@selected] = Sitting.new(puzzles.settings[@selected])
  }

  @page = :puzzle
}

pub fn App.show_list(edit self) { @page = :list }

// Goes on to the next puzzle, or to the list after the last one.
pub fn App.open_next(edit self) {
  if @selected + 1 == @sittings.size { return @show_list() }
  @selected += 1
  @open_selected()
}

pub fn App.sitting(self) -> edit Sitting {
  @sittings[@selected] else panic("the selected puzzle hasn't been opened")
}
