// What the next run has, after quitting, a kill or a power cut.
import codec
import server/scenarios {
  power_loss, read_file_bytes, set_disk_fault, start_command, wait, write_file,
}
import /src/view
import ./fixtures { down }
import ./machine { Window, after_two, on_machine, save_path, window_after_two_puzzles }
import ./player { Player, undos_shown }

with view

test "results, games and their histories are there after coming back" with scenarios {
  on_machine(() => {
    var window = window_after_two_puzzles()
    window.shows("", after_two)
    expect window.row("Primrose").ends_with("★★★ 200 of 200")
    expect window.row("Miller").starts_with(">")
      and window.row("Miller").ends_with("★★☆ 720 of 480")

    window.shows("\x1b[A\r", "You used   200 m³")
    window.shows("uuuuuu", "Undone. Press A to open the gate.")
    window.shows("u", "There's nothing to undo.")
    window.shows("aq{down}\rrza1axs1sza2axs2rq", "480 of 480")
    window.comes_back()
    expect window.row("Primrose").ends_with("★★★ 200 of 200   in hand")
    expect window.row("Miller").ends_with("★★★ 480 of 480")
    window.shows("", "Summer: 2 of 12 finished, 6 of 36 stars, 680 m³ against 680")
  })
}

test "one undo takes back a move with its gates after coming back" with scenarios {
  on_machine(() => {
    var window = Window.new()
    window.shows("{down.repeat(5)}\r1j", "Drawn 0 m³: locks -120, side ponds +120, rivers 0")
    window.shows("", "[S]")
    window.shows("q", "in hand")
    window.comes_back()
    window.shows("\ru", "/S/")
    window.shows("", "Drawn 0 m³: locks 0, side ponds 0, rivers 0")

    // Boat 1 is in the full lock, since gate A is her next.
    window.shows("1", "Gate A won't open: the lock is 3.60 m higher")
    window.shows("ur", "This is the start already.")
  })
}

test "coming back chooses the puzzle that was last opened, and not the one that was last chosen" {
  var player = Player.new(3)
  _ = player.types("q{down}")
  expect player.comes_back().contains(">  3")
}

test "coaching, hints and warnings go on after coming back" {
  var player = Player.new(1)
  _ = player.types("aq{down.repeat(7)}\ra3ad1")
  _ = player.comes_back()
  expect undos_shown(player.pauses_after("\r")) == 1
  expect player.types("uh").contains("Press ")
  expect player.types("q{down.repeat(5)}\r").contains("as you left it. Press 1 to move Heron on.")
  expect player.types("1").contains("Press A to shut the gate.")
}

// An earlier release wrote this, after `a1axs1` in the first puzzle and `za1ax` in the second.
const earlier_save = """
  gmQg+n9sgjgUTpVmwV8YwXL9AMFfGMFMmgDBXxjBcv0AwV8YwQPkAcFfGMFy/QHBXxjBTJoAZsFfGMFy
  /QDBXxjBTJoAwV8YwXL9AMFfGMED5AHBXxjBcv0BwV8YwUyaAII4FE6V4GXBXxjBA+QAwV8YwXL9AMFf
  GMFMmgDBXxjBcv0AwV8YwQPkAeDg4ODg4ODg4OABYPwguw==
  """

test "an earlier release's save has the same games, undo steps and results" with scenarios {
  on_machine(() => {
    write_file(
      save_path,
      codec.from_base64(earlier_save.replace("\n", "")) else panic("it's base64"),
    )
    window = Window.new()
    expect not window.screen().contains("damaged")
    expect window.row("Primrose").ends_with("★★★ 200 of 200")
    expect window.row("Miller").ends_with("in hand")
    for (choice, undos) in [("", 5), ("\x1b[A", 6)] {
      window.shows("{choice}\r{"u".repeat(undos - 1)}8", "no boat 8")
      window.shows("u", "Undone.")
      window.shows("r", "This is the start already.")
      window.shows("u", "There's nothing to undo.")
      window.shows("q", "★★★ 200 of 200")
    }
  })
}

test "a second window is turned away, and a kill or a power cut blocks nothing" with scenarios {
  on_machine(() => {
    first = Window.new()
    first.shows("{down.repeat(5)}\rs1sjz", "locks -360")
    wait(1s)
    before = read_file_bytes(save_path)
    second = start_command("", has_terminal: true)
    expect second.wait_for_exit(2s) == 1 and read_file_bytes(save_path) == before
    expect second.terminal_output().trim() == "canal: this summer is already open in another window"

    if each(true, false) { first.process.signal(:kill) } else { power_loss() }
    window = Window.new()
    expect window.row("Thrift").ends_with("in hand")
    window.shows("\r", "Drawn 0 m³: locks -360, side ponds +120, rivers +240")
    window.shows("u", "Drawn 0 m³: locks -120, side ponds +120, rivers 0")
  })
}

test "a kill or a power cut during a save leaves the old summer or the new" with scenarios {
  on_machine(() => {
    first = window_after_two_puzzles()
    first.shows("\r", "Miller's Drop, 14 May")
    wait(1s)
    set_disk_fault(:slow(100ms))
    first.process.type_text("r")
    wait(50ms * each(1..=5))
    if each(true, false) { first.process.signal(:kill) } else { power_loss() }

    set_disk_fault(:ok)
    Window.new().shows("", after_two)
  })
}
