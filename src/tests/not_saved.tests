// Playing on while the disk is blocked, full or slow, and being told so.
import system { FsError }
import server/scenarios { read_file_bytes, remove_file, set_disk_fault, wait, write_file }
import /src/saver { Saver, Status }
import /src/store { Trouble }
import /src/summer
import /src/view
import /src/words
import ./fixtures { down }
import ./machine { Window, after_two, on_machine, save_path, window_after_two_puzzles }
import ./player { Player }

with view

test "the list has room for any reason for not saving, beside all else that it says" {
  troubles: List<Trouble> = [:no_home, :in_use, :other_save, :no_answer]
  var player = Player.new(1, (80, 22))
  before = player.types("a1axs1uq")
  for trouble in troubles + FsError.all.map(reason => Trouble.disk(reason)) {
    Saver.report(Status { trouble, has_set_aside: true })
    screen = player.types("")
    expect screen.starts_with(" Over the Canal Summit ") and not screen.contains("…")
    expect screen.contains("Not saved  {words.why_not_saved(trouble)}")
    expect screen.replace(words.set_aside, " ".repeat(words.set_aside.size)).lines()[1..]
      == before.lines()[1..]
    expect screen.contains("A damaged save was set aside.")
  }
}

test "in a puzzle, the notice takes only spare room in the title bar" {
  set_time_limit(120s)
  var player = Player.new(each(1..=12), (80, 22))
  before = player.types("{"xz".repeat(10)}{each("", "?", "w")}")
  Saver.report(Status { trouble: :disk(:full) })
  screen = player.types("")
  expect screen.contains("Not saved") and screen.lines()[1..] == before.lines()[1..]
  expect screen.replace("Not saved", "").words().list() == before.words().list()
}

test "once the folder can be made, the next change or quitting saves everything" with scenarios {
  on_machine(() => {
    write_file("state", "plain")
    var window = Window.new()
    window.shows("{down}\rzq", "in hand")
    wait(1s)
    remove_file("state")
    if each(true, false) {
      window.shows("\rxq", "a lock keeper's dry summer")
      expect not window.screen().contains("Not saved")
    }

    window.comes_back()
    window.shows("\r", "Used 240 m³")
  })
}

test "a full disk is reported from the start, and costs nothing that was saved" with scenarios {
  on_machine(() => {
    window_after_two_puzzles().quits()
    set_disk_fault(:full)
    window = Window.new()
    window.shows("", "Not saved  the disk is full")
    window.shows("ny", "Summer: 0 of 12 finished")
    window.process.type_text("q")
    expect window.process.wait_for_exit(2s) == 1

    set_disk_fault(:ok)
    Window.new().shows("", after_two)
  })
}

test "keys don't wait for a disk that has hung, and the player is told" with scenarios {
  on_machine(() => {
    var window = Window.new()
    wait(1s)
    set_disk_fault(:stalled("state/canal"))
    window.shows("{down}\rz", "Used 240 m³")
    window.shows("xzq", "Not saved  the disk isn't answering")
    if each(true, false) {
      window.process.type_text("q")
      expect window.process.wait_for_exit(40s) == 1
      return set_disk_fault(:ok)
    }

    set_disk_fault(:ok)
    window.shows("", "a lock keeper's dry summer")
    window.comes_back()
    window.shows("\r", "Used 480 m³")
  })
}

// What happens in a tenth of a second, on a disk that only answers now and then.
type Beat = rest | move | disk_answers | suspend

// How many undos the save has for the second puzzle.
fn saved_moves() -> Size {
  loaded = summer.decode(read_file_bytes(save_path) else []) else panic("the save is damaged")
  loaded.puzzles[1]?.game.steps().size else 0
}

fn plays_on_a_slow_disk(beats: [Beat]) {
  window = Window.new()
  window.shows("{down}\r", "Target 480")
  wait(1s)
  set_disk_fault(:stalled("state/canal"), optional: true)

  var moved_at = List<MonotonicTime>()
  for beat in beats + List.filled(11, Beat.rest) {
    match beat {
      :rest => {}
      :move => {
        window.process.type_text("s")
        moved_at.push(Clock.monotonic())
      }
      :disk_answers => {
        set_disk_fault(:ok)
        wait(2ms)
        set_disk_fault(:stalled("state/canal"), optional: true)
      }
      :suspend => {
        warnings = window.process.terminal_output().count("not saved yet")
        window.suspends()
        expect saved_moves() == moved_at.size
          or window.process.terminal_output().count("not saved yet") > warnings
        window.shows("", "Target 480")
      }
    }

    wait(100ms)

    // Drawing the notice may take a frame.
    now = Clock.monotonic()
    overdue = moved_at.count(time => now - time > 1s + 50ms)
    expect saved_moves() >= overdue or window.screen().contains("Not saved")
  }

  set_disk_fault(:ok)
}

test "each move is saved in a second, and before the game is suspended, or the player is told" (
  beats: [Beat; 8],
) with scenarios {
  set_time_limit(120s)
  on_machine(() => plays_on_a_slow_disk(beats))
}

test "a move's second includes its wait for the save before it" with scenarios {
  beats: List<Beat> = [:move, :move, :rest, :rest, :rest, :rest, :rest, :rest, :disk_answers]
  on_machine(() => plays_on_a_slow_disk(beats))
}
