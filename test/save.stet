// Stops the built program, PROGRAM, in ways that only a real system can, and starts it again. A
// script starts in an empty folder, so none of these saves is a player's own.
import exec
import io
import net
import settings
import tasks
import extra/tui
import /src/app { App }
import /src/keys
import /src/puzzles
import /src/summer { Summer }
import ./typing

const up = "\x1b[A"
const down = "\x1b[B"

type Window { child: exec.Child, terminal: net.ConnId, screen: tui.Pane }

fn Window.new(state_home: Setting) -> Window {
  program = settings.program("PROGRAM") else panic("PROGRAM isn't set")
  options = exec.Start {
    input: :terminal,
    output: :terminal,
    error: :terminal,
    rows: 22,
    columns: 80,
    input_permit: exec.any_input(),
    settings: [exec.EnvVar { name: "XDG_STATE_HOME", value: state_home }],
  }

  :started(child) = exec.start(program, options) else panic("it didn't start")
  terminal = Exec.stream(child, :input) else panic("it has no terminal")
  Window { child, terminal, screen: tui.Pane.new(80, 22, 0) }
}

fn Window.shows(edit self, typed: Str, text: Str) {
  typing.answers(@terminal, edit @screen, typed, text, 2s)
}

fn at_list(state_home: Setting) -> Window {
  var window = Window.new(state_home)
  window.shows("", "Q quit")
  window
}

fn Window.exits_with(edit self, code: Int) {
  // Read to the end, since it can't end while the terminal's buffer is full.
  while tasks.limit_waits(10s, () => @terminal.next()) is not none {}
  if not (exec.wait_for_end(@child) is :exited(actual) and actual == code) {
    panic("it didn't exit with {code}")
  }
}

fn closes_the_terminal() {
  var window = at_list("closed")
  window.shows("{up}\r", "Target 960")
  window.shows("za12ar", "Back to the start.")
  _ = Net.close(window.terminal)
  _ = exec.wait_for_end(window.child)

  window = at_list("closed")
  window.shows("", "> 12")
  if window.screen.frame(0).text().contains("in hand") { panic("a restarted puzzle is in hand") }
  window.shows("\ru", "No way to finish: undo 5 times.")
  window.shows("uuuuur", "This is the start already.")
  window.shows("u", "There's nothing to undo.")
}

fn opens_two_windows() {
  var first = at_list("shared")
  first.shows("{down.repeat(5)}\rs1sjz", "locks -360")
  var second = Window.new("shared")
  second.shows("", "canal: this summer is already open in another window")
  second.exits_with(1)
  var other = at_list("other")
  other.shows("\ra", "Gate A swings open.")

  _ = tasks.sleep(1s)
  _ = exec.stop(first.child, :kill, 1s)
  var window = at_list("shared")
  window.shows("", "in hand")
  window.shows("\r", "Drawn 0 m³: locks -360, side ponds +120, rivers +240")
  window.shows("u", "Drawn 0 m³: locks -120, side ponds +120, rivers 0")
}

fn has_nowhere_to_save() {
  io.save("plain", "a plain file")
  var window = at_list("plain")
  window.shows("{up}\rza12as", "No way to finish: undo 5 times.")
  for text in ["Not saved", "Gate S won't open: the summit is 4.80 m higher", "its paddle is X."] {
    window.shows("", text)
  }

  window.shows("q", "Not saved  the place for the save is not a folder")
  window.shows("q", "canal: your latest play was not saved")
  window.exits_with(1)
  if io.read_text("plain") != "a plain file" { panic("the plain file was changed") }
}

// Every target has been met, and the last puzzle then has 100,000 moves in a dead end.
fn longest_summer() -> Summer {
  var played = App.new()
  for _ in puzzles.settings {
    played.open_selected()
    puzzle = copy played.sitting().game.puzzle
    for move in puzzle.route {
      played.sitting().press(keys.for_move(puzzle.start.canal.value, move))
    }

    played.open_next()
  }

  played.sitting().restart()
  for key in "z{"a".repeat(99_999)}".chars { played.sitting().press(key) }
  played.summer()
}

fn loads_a_long_summer() {
  io.make_folders("long/canal")
  io.save("long/canal/summer", longest_summer().encode())
  var window = at_list("long")
  window.shows("", "Summer: 12 of 12 finished, 36 of 36 stars, 8,160 m³ against 8,160")
  window.shows("\r", "undo 100000 times.")
  window.shows("u".repeat(200), "undo 99800 times.")

  _ = tasks.sleep(1s)
  _ = exec.stop(window.child, :kill, 1s)
  window = at_list("long")
  window.shows("\r", "undo 99800 times.")
}

fn main() {
  closes_the_terminal()
  opens_two_windows()
  has_nowhere_to_save()
  loads_a_long_summer()
}
