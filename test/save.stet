// Stops the built program, PROGRAM, in ways that only a real system can, and starts it again.
import io
import tasks
import unix
import /src/app { App }
import /src/puzzles
import /src/summer { Summer }
import ./window { Window, at_list, down, up }

// In the last puzzle, most of these hints take a search of their own.
const moves_with_hints = "hsh3hshghshchshghshvhshghsh3hshfhshbhsh"

fn closes_the_terminal() {
  var window = at_list("closed")
  window.shows("{up}\r", "Target 960")
  window.shows("za12ar", "Back to the start.")
  window.is_closed()

  window = at_list("closed")
  window.shows("", "> 12")
  if window.has("in hand") { panic("a restarted puzzle is in hand") }
  window.shows("\ru", "No way to finish: undo 5 times.")
  window.shows("uuuuur", "This is the start already.")
  window.shows("u", "There's nothing to undo.")
}

fn opens_two_windows() {
  var first = at_list("shared")
  first.shows("{down.repeat(5)}\rs1sjz", "locks -360")
  var second = Window.new("shared")
  second.shows("", "canal: this summer is already open in another window")
  second.exits_with(1)
  var other = at_list("other")
  other.shows("\ra", "Gate A swings open.")

  _ = tasks.sleep(1s)
  first.is_killed()
  var window = at_list("shared")
  window.shows("", "in hand")
  window.shows("\r", "Drawn 0 m³: locks -360, side ponds +120, rivers +240")
  window.shows("u", "Drawn 0 m³: locks -120, side ponds +120, rivers 0")
}

fn has_nowhere_to_save() {
  io.save("plain", "a plain file")
  var window = at_list("plain")
  window.shows("{up}\rza12as", "No way to finish: undo 5 times.")
  for text in ["Not saved", "Gate S won't open: the summit is 4.80 m higher", "its paddle is X."] {
    window.shows("", text)
  }

  window.shows("q", "Not saved  the place for the save is not a folder")
  window.shows("q", "canal: your latest play was not saved")
  window.exits_with(1)
  if io.read_text("plain") != "a plain file" { panic("the plain file was changed") }
}

// Every target has been met, and the last puzzle then has 100,000 moves in a dead end.
fn longest_summer() -> Summer {
  var played = App.new()
  for _ in puzzles.settings {
    played.open_selected()
    for key in played.sitting().game.puzzle.route_keys().chars { played.sitting().press(key) }
    played.open_next()
  }

  played.sitting().restart()
  for key in "z{"a".repeat(99_999)}".chars { played.sitting().press(key) }
  played.summer()
}

fn loads_a_long_summer() {
  io.make_folders("long/canal")
  io.save("long/canal/summer", longest_summer().encode())
  var window = at_list("long")
  window.shows("", "Summer: 12 of 12 finished, 36 of 36 stars, 8,160 m³ against 8,160")
  window.shows("\r", "undo 100000 times.")
  window.shows("u".repeat(200), "undo 99800 times.")

  _ = tasks.sleep(1s)
  window.is_killed()
  window = at_list("long")
  window.shows("\r", "undo 99800 times.")
}

// Starts with no save.
fn at_last_puzzle(state_home: Setting, cpus: List<Int>? = none) -> Window {
  io.remove_tree("{state_home}")
  var window = at_list(state_home, cpus)
  window.shows("{up}\r", "Target 960", 10s)
  window.keeps_saving("", 1s)
  window
}

// How many undos the save has for the last puzzle.
fn saved_steps(folder: Str) -> Size {
  loaded = summer.decode(io.read("./{folder}/canal/summer")) else panic("the save is damaged")
  loaded.puzzles[11]?.game.steps().size else 0
}

fn is_killed_behind_hints() {
  var window = at_last_puzzle("killed")
  for key in "shghsh3hshgh".chars { window.keeps_saving("{key}", 100ms) }
  moves_shown = if window.has("/G/") { 2 } else { 1 }
  for key in "chshghvh".chars { window.keeps_saving("{key}", 100ms) }
  window.keeps_saving("", 200ms)
  window.is_killed()
  if saved_steps("killed") < moves_shown { panic("a move that was shown a second ago is lost") }
}

fn waits_for_its_hints() {
  var window = at_last_puzzle("patient")
  for key in "shghsh3hshghchshghvh".chars { window.keeps_saving("{key}", 100ms) }
  window.keeps_saving("8", 0s)
  while not window.has("no boat 8") { window.keeps_saving("", 100ms) }
  window.keeps_saving("qq", 0s)
  window.exits_with(0)
  if saved_steps("patient") != 10 { panic("it didn't keep just the ten moves") }
}

fn stops_with_hints_waiting(is_closed: Bool) {
  // Another copy's hints keep the one core busy.
  core: List<Int> = [Process.cpus()[0]]
  folder: Setting = if is_closed { "hung_up" } else { "terminated" }
  var window = at_last_puzzle(folder, core), busy = at_last_puzzle("busy", core)
  busy.keeps_saving(moves_with_hints, 0s)

  window.shows("s", "Gate S swings open.")
  window.shows("g", "Gate G swings open.")
  window.keeps_saving(moves_with_hints, 300ms)
  if is_closed { window.is_closed() } else { window.is_terminated() }
  if saved_steps(folder) < 2 { panic("a move that was shown is lost") }
}

// Each kind of key that takes time, with enough of them to take several seconds or fill a read.
const slow_keys: List<Text> = [
  moves_with_hints,
  "jkz4hrgjkz4hrgkjz4hrgjz4h",  // hints in the dead ends that take longest to measure
  "wm?mguru".repeat(120),
  "qny{up}\r".repeat(20),  // The puzzle is solved each time that it's opened.
]

// Types a move with these keys behind it, so that its save has to share the time with them.
fn keeps_up_with(typed: Str) {
  var window = at_last_puzzle("ahead")
  before = io.read("ahead/canal/summer")
  window.types("s{typed}")
  window.keeps_saving("", 1s)
  if io.read("ahead/canal/summer") == before { panic("nothing was saved in a second") }
  window.is_terminated()

  // N and Y would forget the move, and so leave no play to be told about.
  if typed.contains("ny") { return }
  window = at_last_puzzle("ahead")
  io.save("ahead/canal/summer", Summer {}.encode())
  window.types("s{typed}")
  window.shows("", "Not saved", 1s)
}

fn main() {
  closes_the_terminal()
  opens_two_windows()
  has_nowhere_to_save()
  loads_a_long_summer()
  is_killed_behind_hints()
  waits_for_its_hints()
  for is_closed in [false, true] { stops_with_hints_waiting(is_closed) }
  for typed in slow_keys { keeps_up_with(typed) }
}
