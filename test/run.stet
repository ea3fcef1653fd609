// Types into the built program, PROGRAM, on a terminal of its own, and checks what it draws.
import exec
import net
import settings
import tasks
import extra/tui
import ./typing { answers, wait_for }

// However the player comes back to a position, asking for its hint again costs no wait. That goes
// for a dead end too, which K leads to.
fn asks_again(terminal: net.Conn, edit screen: tui.Pane) {
  for moves in ["g", "gk"] {
    terminal.add("r{moves}".bytes)
    for detour in ["", "m", "au", "ahu", "u{moves.last_bytes(1)}", "ru", "?m", "wm", "q\r"] {
      answers(terminal, edit screen, "{detour}h8", "no boat 8", 5s)
      answers(terminal, edit screen, "{"{detour}h".repeat(30)}9", "no boat 9", 2s)
    }
  }
}

const route = "g3gcvf3fbg4gcd3dvs3sjkza3aa1aa2akjf4fxs1scd4dd1ds2sd2dvf1ff2fbg1gg2gs4sza4"

fn warns_in_time(terminal: net.Conn, edit screen: tui.Pane) {
  answers(terminal, edit screen, "r{route}", "You used 960 m³", 1s)
  answers(terminal, edit screen, "rza12as", "undo 5 times.", 2s)

  // Of the dead ends that were tried, this kind takes the longest to measure.
  answers(terminal, edit screen, "rgjkz4{"g".repeat(100)}", "undo 103 times.", 2s)

  // Each of these moves starts a search, and the next one doesn't wait for it.
  answers(terminal, edit screen, "r", "Back to the start.", 1s)
  started = Clock.monotonic()
  for key in route[..10].chars {
    answers(terminal, edit screen, "{key}8", "no boat 8", 1s)
    _ = tasks.sleep(100ms)
    answers(terminal, edit screen, "9", "no boat 9", 1s)
  }

  if Clock.monotonic() - started > 2s { panic("the keys waited for the search") }
}

fn main() {
  program = settings.program("PROGRAM") else panic("PROGRAM isn't set")
  options = exec.Start {
    input: :terminal,
    output: :terminal,
    rows: 24,
    columns: 80,
    input_permit: exec.any_input(),
    // A script starts in an empty folder, so this is never a player's own save.
    settings: [exec.EnvVar { name: "XDG_STATE_HOME", value: "state" }],
  }

  :started(child) = exec.start(program, options) else panic("it didn't start")
  terminal = Exec.stream(child, :input) else panic("it has no terminal")
  var screen = tui.Pane.new(80, 24, 0)
  wait_for(terminal, edit screen, "Over the Canal Summit")
  terminal.add("\r".bytes)
  wait_for(terminal, edit screen, "Target 200")
  terminal.add("a1axs1".bytes)
  wait_for(terminal, edit screen, "exactly the target")

  // The last puzzle takes the longest to solve.
  terminal.add("q\x1b[A\r".bytes)
  wait_for(terminal, edit screen, "Target 960")

  // H is held down, at the start and after a move.
  held = "h".repeat(90)
  answers(terminal, edit screen, "{held}u", "There's nothing to undo.", 2s)
  answers(terminal, edit screen, "g{held}u", "Undone.", 2s)
  asks_again(terminal, edit screen)
  warns_in_time(terminal, edit screen)
  terminal.add("qq".bytes)

  // Read to the end, since it can't end while the terminal's buffer is full.
  while tasks.limit_waits(10s, () => terminal.next()) is not none {}
  if not exec.wait_for_end(child) is :exited(0) { panic("it didn't end cleanly") }
}
