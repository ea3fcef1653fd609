// The keys that aren't moves, however they arrive.
import server/scenarios
import /src/view
import ./machine { after_z, on_machine, window_after_z }
import ./player { Player }

with view

// Each row has the keys that lead up to a command, every way in which its key can arrive, and what
// the screen then shows.
const commands: List<(Text, List<Text>, Text)> = [
  ("x", ["u", "U", "\x7f", "\x08"], "Undone."),
  ("x", ["r", "R"], "Back to the start."),
  ("xr", ["h", "H"], "\n Press A to open the gate."),
  ("", ["w", "W"], "Watching the old keeper."),
  ("", ["?"], "How to keep a lock"),
  ("", ["q", "Q", "\x1b"], "Your best"),
  ("a1axs1", ["\r", "\x1bOM"], "2. Miller's Drop"),
  ("q", ["\r", "\x1bOM"], "1. Primrose Lock"),
  ("q", ["\x1b[A", "\x1bOA"], "> 12"),
  ("q", ["\x1b[B", "\x1bOB"], ">  2"),
]

test "each command works, however the terminal sends its key" {
  (before, spellings, shown) = commands[each(0..commands.size)]
  var player = Player.new(1)
  expect not player.types(before).contains(shown)
  expect player.types(spellings[each(0..spellings.size)]).contains(shown)
}

test "Backspace undoes a move on a terminal that sends it as Ctrl-H" {
  var player = Player.new(1)
  expect player.types("x\x08").contains("Used 0 m³")
}

test "a restart can be undone, and a puzzle is kept as it was left" {
  var player = Player.new(1)
  expect player.types("xr").contains("Used 0 m³")
  expect player.types("uq\r").contains("Used 200 m³")
}

test "Alt and a key count as Esc and then that key" with scenarios {
  on_machine(() => {
    window = window_after_z()
    window.shows("\x1bx", "Your best")
    expect window.row("Miller").ends_with("in hand")
    window.shows("\r", after_z)
    window.process.type_text("\x1bq")
    expect window.process.wait_for_exit(2s) == 0
  })
}
