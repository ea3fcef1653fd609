// A Window runs the real main, again and again, on a simulated machine with a disk of its own.
import extra/tui
import server/scenarios { HostProcess, becomes_true, start_command, wait }
import /src/main
import ./fixtures { down }

pub const save_path = "state/canal/summer"

pub fn on_machine(story: fn()) {
  scenarios.run(main.main, autostart: false, settings: ["XDG_STATE_HOME=state"], story)
}

pub data Window { process: HostProcess, rows: Size }

// Starts the program in a window of 80 columns, and waits for the list.
pub fn Window.new(rows: Size = 22) -> Window {
  window = Window { process: start_command("", has_terminal: true), rows }
  window.process.resize(80, rows)
  window.shows("", "Your best")
  window
}

pub fn Window.screen(self) -> Text {
  var pane = tui.Pane.new(80, @rows, 0)
  _ = pane.push(@process.terminal_output().bytes)
  pane.frame(0).text()
}

// Types the keys, and waits for the screen to show the text.
pub fn Window.shows(self, keys: Str, text: Str) {
  @process.type_text(keys)
  _ = becomes_true(2s, () => @screen().contains(text))
  expect @screen().contains(text)
}

pub fn Window.row(self, name: Str) -> Text {
  @screen().lines().first_where(line => line.contains(name)) else panic("{name} isn't listed")
}

pub fn Window.has_complained(self) -> Bool { @process.terminal_output().contains("canal: ") }

// The list has to be showing.
pub fn Window.quits(self) {
  @process.type_text("q")
  expect @process.wait_for_exit(2s) == 0
}

pub fn Window.comes_back(edit self) {
  @quits()
  self = Window.new(@rows)
}

// The ways to quit, each with the exit code that a shell would report for it.
pub table Way | code: Int {
  q           | 0
  ctrl_c      | 130
  term        | 143
  hang_up     | 129
}

// A puzzle has to be showing.
pub fn Window.starts_to_leave(self, way: Way) {
  match way {
    :q => @process.type_text("qq")
    :ctrl_c => @process.type_text("\x03")
    :term => @process.signal(:term)
    :hang_up => @process.signal(:hup)
  }
}

// Returns the exit code.
pub fn Window.leaves(self, way: Way) -> Int? {
  @starts_to_leave(way)
  @process.wait_for_exit(40s)
}

// What quitting prints if a different sound save is in place of the game's own.
pub const other_save_complaint =
  "canal: your latest play was not saved: it would replace a save that wasn't read"

pub const after_two = "Summer: 2 of 12 finished, 5 of 36 stars, 920 m³ against 680"

pub fn window_after_two_puzzles() -> Window {
  var window = Window.new()
  window.shows("", "Summer: 0 of 12 finished")
  window.shows("\ra1axs1\rzxza1axs1sza2axs2q", after_two)
  window.comes_back()
  window
}

// How often the game has given the terminal up, by suspending or by ending.
pub fn Window.times_left(self) -> Size { @process.terminal_output().count("\x1b[?1049l") }

// Presses Ctrl-Z, and returns as the game gives the terminal up. The simulated machine then resumes
// it by itself, so this is the time to look at what a kill would leave.
pub fn Window.suspends(self) {
  before = @times_left()
  @process.type_text("\x1a")
  for _ in 0..=200 {
    if @times_left() > before { return }
    wait(5ms)
  }

  panic("it took over a second to suspend")
}

pub const after_z = "Drawn 240 m³: locks +240, rivers 0"

// The second puzzle at 80 by 24, after Z.
pub fn window_after_z() -> Window {
  window = Window.new(rows: 24)
  window.shows("{down}\rz", after_z)
  window
}
