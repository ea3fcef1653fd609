// Stops the built program, PROGRAM, in ways that only a real system can, and starts it again. A
// script starts in an empty folder, so none of these saves is a player's own.
import exec
import io
import net
import settings
import tasks
import unix
import extra/tui
import /src/app { App }
import /src/puzzles
import /src/summer { Summer }
import ./typing

const up = "\x1b[A"
const down = "\x1b[B"
const leaves_the_screen = "\x1b[?1049l"

// In the last puzzle, most of these hints take a search of their own.
const moves_with_hints = "hsh3hshghshchshghshvhshghsh3hshfhshbhsh"

type Window { child: exec.Child, terminal: net.ConnId, screen: tui.Pane }

fn Window.new(state_home: Setting, cpus: List<Int>? = none) -> Window {
  program = settings.program("PROGRAM") else panic("PROGRAM isn't set")
  options = exec.Start {
    input: :terminal,
    output: :terminal,
    error: :terminal,
    rows: 22,
    columns: 80,
    cpus,
    input_permit: exec.any_input(),
    settings: [exec.EnvVar { name: "XDG_STATE_HOME", value: state_home }],
  }

  :started(child) = exec.start(program, options) else panic("it didn't start")
  terminal = Exec.stream(child, :input) else panic("it has no terminal")
  Window { child, terminal, screen: tui.Pane.new(80, 22, 0) }
}

fn Window.shows(edit self, typed: Str, text: Str) {
  typing.answers(@terminal, edit @screen, typed, text, 2s)
}

fn Window.has(self, text: Str) -> Bool { @screen.frame(0).text().contains(text) }

fn at_list(state_home: Setting, cpus: List<Int>? = none) -> Window {
  var window = Window.new(state_home, cpus)
  window.shows("", "Q quit")
  window
}

fn Window.exits_with(edit self, code: Int) {
  // Read to the end, since it can't end while the terminal's buffer is full.
  while tasks.limit_waits(10s, () => @terminal.next()) is not none {}
  if not (exec.wait_for_end(@child) is :exited(actual) and actual == code) {
    panic("it didn't exit with {code}")
  }
}

fn closes_the_terminal() {
  var window = at_list("closed")
  window.shows("{up}\r", "Target 960")
  window.shows("za12ar", "Back to the start.")
  _ = Net.close(window.terminal)
  _ = exec.wait_for_end(window.child)

  window = at_list("closed")
  window.shows("", "> 12")
  if window.has("in hand") { panic("a restarted puzzle is in hand") }
  window.shows("\ru", "No way to finish: undo 5 times.")
  window.shows("uuuuur", "This is the start already.")
  window.shows("u", "There's nothing to undo.")
}

fn opens_two_windows() {
  var first = at_list("shared")
  first.shows("{down.repeat(5)}\rs1sjz", "locks -360")
  var second = Window.new("shared")
  second.shows("", "canal: this summer is already open in another window")
  second.exits_with(1)
  var other = at_list("other")
  other.shows("\ra", "Gate A swings open.")

  _ = tasks.sleep(1s)
  _ = exec.stop(first.child, :kill, 1s)
  var window = at_list("shared")
  window.shows("", "in hand")
  window.shows("\r", "Drawn 0 m³: locks -360, side ponds +120, rivers +240")
  window.shows("u", "Drawn 0 m³: locks -120, side ponds +120, rivers 0")
}

fn has_nowhere_to_save() {
  io.save("plain", "a plain file")
  var window = at_list("plain")
  window.shows("{up}\rza12as", "No way to finish: undo 5 times.")
  for text in ["Not saved", "Gate S won't open: the summit is 4.80 m higher", "its paddle is X."] {
    window.shows("", text)
  }

  window.shows("q", "Not saved  the place for the save is not a folder")
  window.shows("q", "canal: your latest play was not saved")
  window.exits_with(1)
  if io.read_text("plain") != "a plain file" { panic("the plain file was changed") }
}

// Every target has been met, and the last puzzle then has 100,000 moves in a dead end.
fn longest_summer() -> Summer {
  var played = App.new()
  for _ in puzzles.settings {
    played.open_selected()
    for key in played.sitting().game.puzzle.route_keys().chars { played.sitting().press(key) }
    played.open_next()
  }

  played.sitting().restart()
  for key in "z{"a".repeat(99_999)}".chars { played.sitting().press(key) }
  played.summer()
}

fn loads_a_long_summer() {
  io.make_folders("long/canal")
  io.save("long/canal/summer", longest_summer().encode())
  var window = at_list("long")
  window.shows("", "Summer: 12 of 12 finished, 36 of 36 stars, 8,160 m³ against 8,160")
  window.shows("\r", "undo 100000 times.")
  window.shows("u".repeat(200), "undo 99800 times.")

  _ = tasks.sleep(1s)
  _ = exec.stop(window.child, :kill, 1s)
  window = at_list("long")
  window.shows("\r", "undo 99800 times.")
}

// Types the keys, and then follows the screen for this long. The disk is a healthy one.
fn Window.types(edit self, typed: Str, time: Duration) {
  @terminal.add(typed.bytes)
  tasks.limit_waits(time, () => {
    while (@terminal.next() catch _ { none }) is some(output) {
      _ = @screen.push(output)
      if @has("Not saved") { panic("it says that play isn't saved") }
    }
  })
}

// Starts with no save.
fn at_last_puzzle(state_home: Setting, cpus: List<Int>? = none) -> Window {
  io.remove_tree("{state_home}")
  var window = at_list(state_home, cpus)
  typing.answers(window.terminal, edit window.screen, "{up}\r", "Target 960", 10s)
  window.types("", 1s)
  window
}

// How many undos the save has for the last puzzle.
fn saved_steps(folder: Str) -> Size {
  loaded = summer.decode(io.read("./{folder}/canal/summer")) else panic("the save is damaged")
  loaded.puzzles[11]?.game.steps().size else 0
}

fn is_killed_behind_hints() {
  var window = at_last_puzzle("killed")
  for key in "shghsh3hshgh".chars { window.types("{key}", 100ms) }
  moves_shown = if window.has("/G/") { 2 } else { 1 }
  for key in "chshghvh".chars { window.types("{key}", 100ms) }
  window.types("", 200ms)
  _ = exec.stop(window.child, :kill, 1s)
  if saved_steps("killed") < moves_shown { panic("a move that was shown a second ago is lost") }
}

fn waits_for_its_hints() {
  var window = at_last_puzzle("patient")
  for key in "shghsh3hshghchshghvh".chars { window.types("{key}", 100ms) }
  window.types("8", 0s)
  while not window.has("no boat 8") { window.types("", 100ms) }
  window.types("qq", 0s)
  window.exits_with(0)
  if saved_steps("patient") != 10 { panic("it didn't keep just the ten moves") }
}

// Sends SIGTERM, and expects it to end the program within two seconds, with nothing printed.
fn Window.is_terminated(edit self) {
  _ = Exec.signal(@child, :term, false)
  sent_at = Clock.monotonic()
  var output = List<u8>()
  while tasks.limit_waits(10s, () => @terminal.next()) is some(more) { output.extend(more) }
  if exec.wait_for_end(@child) is not :killed(15) { panic("it didn't end by the signal") }
  if Clock.monotonic() - sent_at > 2s { panic("it was slow to end") }
  if not output.ends_with(leaves_the_screen) { panic("it printed something") }
}

fn stops_with_hints_waiting(is_closed: Bool) {
  // Another copy's hints keep the one core busy.
  core: List<Int> = [Process.cpus()[0]]
  folder: Setting = if is_closed { "hung_up" } else { "terminated" }
  var window = at_last_puzzle(folder, core), busy = at_last_puzzle("busy", core)
  busy.types(moves_with_hints, 0s)

  window.shows("s", "Gate S swings open.")
  window.shows("g", "Gate G swings open.")
  window.types(moves_with_hints, 300ms)
  if is_closed {
    _ = Net.close(window.terminal)
    if exec.wait_for_end(window.child) is not :killed(1) { panic("it didn't end by the hangup") }
  } else {
    window.is_terminated()
  }

  if saved_steps(folder) < 2 { panic("a move that was shown is lost") }
}

// Each kind of key that takes time, with enough of them to take several seconds or fill a read.
const slow_keys: List<Text> = [
  moves_with_hints,
  "jkz4hrgjkz4hrgkjz4hrgjz4h",  // hints in the dead ends that take longest to measure
  "wm?mguru".repeat(120),
  "qny{up}\r".repeat(20),  // The puzzle is solved each time that it's opened.
]

// Types a move with these keys behind it, so that its save has to share the time with them.
fn Window.moves_ahead_of(edit self, typed: Str) { @terminal.add("s{typed}".bytes) }

fn keeps_up_with(typed: Str) {
  var window = at_last_puzzle("ahead")
  before = io.read("ahead/canal/summer")
  window.moves_ahead_of(typed)
  window.types("", 1s)
  if io.read("ahead/canal/summer") == before { panic("nothing was saved in a second") }
  window.is_terminated()

  // N and Y would forget the move, and so leave no play to be told about.
  if typed.contains("ny") { return }
  window = at_last_puzzle("ahead")
  io.save("ahead/canal/summer", Summer {}.encode())
  window.moves_ahead_of(typed)
  typing.answers(window.terminal, edit window.screen, "", "Not saved", 1s)
}

fn main() {
  closes_the_terminal()
  opens_two_windows()
  has_nowhere_to_save()
  loads_a_long_summer()
  is_killed_behind_hints()
  waits_for_its_hints()
  for is_closed in [false, true] { stops_with_hints_waiting(is_closed) }
  for typed in slow_keys { keeps_up_with(typed) }
}
