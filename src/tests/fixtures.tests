// What tests of any subject start from. Puzzles are numbered from 1, as they are on the list.
import /src/app { App, Sitting }
import /src/canal { Canal }
import /src/game { Game }
import /src/messages { Message }
import /src/puzzles { Puzzle, Setting }
import /src/rules { Position }

pub type AnyPuzzle = Size where 1 <= it <= 12

// Each hint in the last puzzle takes a moment.
pub type AnyButLastPuzzle = Size where 1 <= it <= 11

// The later ones take a moment to solve, and the slow model would take too long over them.
pub const small_puzzles = 9
pub type SmallPuzzle = Size where 1 <= it <= small_puzzles

// The start of a puzzle, which isn't solved for this.
pub fn start_of(number: AnyPuzzle) -> Position {
  Position.new(Canal.new(puzzles.settings[number - 1].plan))
}

// Opens a puzzle as the list does, and presses these keys in it.
pub fn app_after(number: AnyPuzzle, typed: Str = "") -> App {
  var played = App.new()
  played.move_selection(number - 1)
  played.open_selected()
  press_keys(edit played.sitting(), typed)
  played
}

pub fn sitting_after(number: AnyPuzzle, typed: Str = "") -> Sitting {
  app_after(number, typed).sitting()
}

pub fn game_after(number: AnyPuzzle, typed: Str = "") -> Game { sitting_after(number, typed).game }

// For a puzzle that a test has made up, and so isn't on the list.
pub fn sitting_of(setting: Setting) -> Sitting { Sitting.new(Frozen.of(Puzzle.new(setting))) }

// U undoes and R restarts, as they do on the screen.
pub fn press_keys(edit sitting: Sitting, typed: Str) {
  for key in typed.chars {
    match key {
      'u' => sitting.undo()
      'r' => sitting.restart()
      else => sitting.press(key)
    }
  }
}

pub const up = "\x1b[A"
pub const down = "\x1b[B"

// The message in a window that has room for the lesson above the picture.
pub fn told(sitting: Sitting) -> Message { messages.of(sitting, is_lesson_shown: true) }
