// The built program, PROGRAM, on a terminal of its own, for the scripts to type into and read. A
// script starts in an empty folder, so a save under `state_home` is never a player's own.
import exec
import net
import settings
import tasks
import extra/tui

pub const up = "\x1b[A"
pub const down = "\x1b[B"
const leaves_the_screen = "\x1b[?1049l"

// The longest wait for the screen to show something.
pub const patience = 20s

// `screen` is a terminal emulator, on which the program's output is played.
pub type Window { child: exec.Child, terminal: net.ConnId, screen: tui.Pane }

pub fn Window.new(state_home: Setting, cpus: List<Int>? = none, rows: Size = 22) -> Window {
  program = settings.program("PROGRAM") else panic("PROGRAM isn't set")
  options = exec.Start {
    input: :terminal,
    output: :terminal,
    error: :terminal,
    rows,
    columns: 80,
    cpus,
    input_permit: exec.any_input(),
    settings: [exec.EnvVar { name: "XDG_STATE_HOME", value: state_home }],
  }

  :started(child) = exec.start(program, options) else panic("it didn't start")
  terminal = Exec.stream(child, :input) else panic("it has no terminal")
  Window { child, terminal, screen: tui.Pane.new(80, rows, 0) }
}

pub fn at_list(state_home: Setting, cpus: List<Int>? = none) -> Window {
  var window = Window.new(state_home, cpus)
  window.shows("", "Q quit")
  window
}

pub fn Window.has(self, text: Str) -> Bool { @screen.frame(0).text().contains(text) }

// Types all the keys at once, and doesn't read the screen.
pub fn Window.types(edit self, typed: Str) { @terminal.add(typed.bytes) }

// Types the keys, and expects the screen to show `text` within `limit`.
pub fn Window.shows(edit self, typed: Str, text: Str, limit: Duration = 2s) {
  typed_at = Clock.monotonic()
  @types(typed)

  // The clouds never stop, so the wait has to be limited as a whole.
  give_up_at = Clock.monotonic() + patience
  while not @has(text) {
    output = tasks.limit_waits(give_up_at - Clock.monotonic(), () => @terminal.next()) catch _ {
      none
    }

    _ = @screen.push(output else panic("it didn't show {text}, but {@screen.frame(0).text()}"))
  }

  taken = Clock.monotonic() - typed_at
  if taken > limit { panic("it took {taken} to show {text}") }
}

// Types the keys, and then follows the screen for this long, which mustn't say "Not saved".
pub fn Window.keeps_saving(edit self, typed: Str, time: Duration) {
  @types(typed)
  tasks.limit_waits(time, () => {
    while (@terminal.next() catch _ { none }) is some(output) {
      _ = @screen.push(output)
      if @has("Not saved") { panic("it says that play isn't saved") }
    }
  })
}

// The program can't end while the terminal's buffer is full.
fn Window.read_to_end(edit self) -> List<u8> {
  var output = List<u8>()
  while tasks.limit_waits(10s, () => @terminal.next()) is some(more) { output.extend(more) }
  output
}

pub fn Window.exits_with(edit self, code: Int) {
  _ = @read_to_end()
  if not (exec.wait_for_end(@child) is :exited(actual) and actual == code) {
    panic("it didn't exit with {code}")
  }
}

pub fn Window.is_killed(edit self) { _ = exec.stop(@child, :kill, 1s) }

// Closes the terminal, and expects the hangup to end the program.
pub fn Window.is_closed(edit self) {
  _ = Net.close(@terminal)
  if exec.wait_for_end(@child) is not :killed(1) { panic("it didn't end by the hangup") }
}

// Sends SIGTERM, and expects it to end the program within two seconds, with nothing printed.
pub fn Window.is_terminated(edit self) {
  _ = Exec.signal(@child, :term, false)
  sent_at = Clock.monotonic()
  output = @read_to_end()
  if exec.wait_for_end(@child) is not :killed(15) { panic("it didn't end by the signal") }
  if Clock.monotonic() - sent_at > 2s { panic("it was slow to end") }
  if not output.ends_with(leaves_the_screen) { panic("it printed something") }
}
