// Types into the built program, PROGRAM, on a terminal of its own, and checks what it draws.
import tasks
import ./window { Window, patience, up }

// However the player comes back to a position, asking for its hint again costs no wait. That goes
// for a dead end too, which K leads to.
fn asks_again(edit window: Window) {
  for moves in ["g", "gk"] {
    window.types("r{moves}")
    for detour in ["", "m", "au", "ahu", "u{moves.last_bytes(1)}", "ru", "?m", "wm", "q\r"] {
      window.shows("{detour}h8", "no boat 8", 5s)
      window.shows("{"{detour}h".repeat(30)}9", "no boat 9", 2s)
    }
  }
}

const route = "g3gcvf3fbg4gcd3dvs3sjkza3aa1aa2akjf4fxs1scd4dd1ds2sd2dvf1ff2fbg1gg2gs4sza4"

fn warns_in_time(edit window: Window) {
  window.shows("r{route}", "You used 960 m³", 1s)
  window.shows("rza12as", "undo 5 times.", 2s)

  // Of the dead ends that were tried, this kind takes the longest to measure.
  window.shows("rgjkz4{"g".repeat(100)}", "undo 103 times.", 2s)

  // Each of these moves starts a search, and the next one doesn't wait for it.
  window.shows("r", "Back to the start.", 1s)
  started = Clock.monotonic()
  for key in route[..10].chars {
    window.shows("{key}8", "no boat 8", 1s)
    _ = tasks.sleep(100ms)
    window.shows("9", "no boat 9", 1s)
  }

  if Clock.monotonic() - started > 2s { panic("the keys waited for the search") }
}

fn main() {
  var window = Window.new("state", rows: 24)
  window.shows("", "Over the Canal Summit", patience)
  window.shows("\r", "Target 200", patience)
  window.shows("a1axs1", "exactly the target", patience)

  // The last puzzle takes the longest to solve.
  window.shows("q{up}\r", "Target 960", patience)

  // H is held down, at the start and after a move.
  held = "h".repeat(90)
  window.shows("{held}u", "There's nothing to undo.", 2s)
  window.shows("g{held}u", "Undone.", 2s)
  asks_again(edit window)
  warns_in_time(edit window)
  window.types("qq")
  window.exits_with(0)
}
