// These tests run the real main, again and again, on a simulated machine with a disk of its own.
import server/scenarios {
  power_loss, read_file, read_file_bytes, remove_file, set_disk_fault, start_command, wait,
  write_file,
}
import /src/summer
import ./tests/fixtures { down }
import ./tests/machine {
  Window, after_two, on_machine, other_save_complaint, save_path, window_after_two_puzzles,
}

test "damaged saves are set aside, and stay there even after N and Y" with scenarios {
  on_machine(() => {
    window_after_two_puzzles().quits()
    write_file(save_path, "rubbish")
    var window = Window.new()
    window.shows("", "A damaged save was set aside.")
    window.shows("", "Summer: 0 of 12 finished")
    window.shows("\ra1axs1q", "★★★ 200 of 200")
    window.comes_back()
    expect window.screen().contains("★★★ 200 of 200") and not window.screen().contains("damaged")

    window.quits()
    write_file(save_path, "more rubbish")
    window = Window.new()
    window.shows("ny", "A damaged save was set aside.")
    window.quits()
    expect read_file("state/canal/damaged-1") == "rubbish"
    expect read_file("state/canal/damaged-2") == "more rubbish"
  })
}

test "once the folder can be made, the next change or quitting saves everything" with scenarios {
  on_machine(() => {
    write_file("state", "plain")
    var window = Window.new()
    window.shows("{down}\rzq", "in hand")
    wait(1s)
    remove_file("state")
    if each(true, false) {
      window.shows("\rxq", "a lock keeper's dry summer")
      expect not window.screen().contains("Not saved")
    }

    window.comes_back()
    window.shows("\r", "Used 240 m³")
  })
}

test "a full disk is reported from the start, and costs nothing that was saved" with scenarios {
  on_machine(() => {
    window_after_two_puzzles().quits()
    set_disk_fault(:full)
    window = Window.new()
    window.shows("", "Not saved  the disk is full")
    window.shows("ny", "Summer: 0 of 12 finished")
    window.process.type_text("q")
    expect window.process.wait_for_exit(2s) == 1

    set_disk_fault(:ok)
    Window.new().shows("", after_two)
  })
}

test "keys don't wait for a disk that has hung, and the player is told" with scenarios {
  on_machine(() => {
    var window = Window.new()
    wait(1s)
    set_disk_fault(:stalled("state/canal"))
    window.shows("{down}\rz", "Used 240 m³")
    window.shows("xzq", "Not saved  the disk isn't answering")
    if each(true, false) {
      window.process.type_text("q")
      expect window.process.wait_for_exit(40s) == 1
      return set_disk_fault(:ok)
    }

    set_disk_fault(:ok)
    window.shows("", "a lock keeper's dry summer")
    window.comes_back()
    window.shows("\r", "Used 480 m³")
  })
}

// The list has to be showing.
fn Window.quits_unsaved(self) {
  @process.type_text("q")
  expect @process.wait_for_exit(2s) == 1
    and @process.terminal_output().contains(other_save_complaint)
}

// Returns what the save holds once the latest change has had its second.
fn backup() -> List<u8> {
  wait(1s)
  read_file_bytes(save_path) else panic("there's no save")
}

test "a backup that's put back after N and Y is left alone" with scenarios {
  on_machine(() => {
    var window = Window.new()
    window.shows("\r1x1q", "★★★ 200 of 200")
    window.comes_back()
    kept = backup()
    window.shows("ny", "Summer: 0 of 12 finished")
    wait(1s)
    write_file(save_path, kept)
    window.shows("{down}\rz", "Not saved")
    window.shows("q", "in hand")
    window.quits_unsaved()
    expect read_file_bytes(save_path) == kept

    window = Window.new()
    expect window.row("Primrose").ends_with("★★★ 200 of 200")
    expect not window.screen().contains("in hand")
  })
}

test "a backup that this run wrote is left alone, until it's removed" with scenarios {
  on_machine(() => {
    var window = Window.new()
    window.shows("\r1", "moves into the lock")
    kept = backup()
    window.shows("x", "Used 200 m³")
    wait(1s)
    write_file(save_path, kept)
    window.shows("1", "Not saved")
    window.shows("q", "★★★ 200 of 200")
    if each(true, false) {
      window.quits_unsaved()
      expect read_file_bytes(save_path) == kept
    } else {
      remove_file(save_path)
      window.comes_back()
      window.shows("", "★★★ 200 of 200")
    }
  })
}

// Presses Ctrl-Z, and returns as the game gives the terminal up. The simulated machine then resumes
// it by itself, so this is the time to look at what a kill would leave.
fn Window.suspends(self) {
  leaves_the_screen = "\x1b[?1049l"
  before = @process.terminal_output().count(leaves_the_screen)
  @process.type_text("\x1a")
  for _ in 0..=200 {
    if @process.terminal_output().count(leaves_the_screen) > before { return }
    wait(5ms)
  }

  panic("it took over a second to suspend")
}

test "a move just before Ctrl-Z is saved before the game is suspended" with scenarios {
  on_machine(() => {
    window = Window.new()
    window.shows("\r1", "moves into the lock")
    wait(1s)
    for (key, pause) in [("x", 30ms), ("1", 50ms)] {
      window.process.type_text(key)
      wait(pause)
    }

    window.suspends()
    if each(true, false) {
      window.process.signal(:kill)
      Window.new().shows("", "★★★ 200 of 200")
    } else {
      wait(3s)
      expect window.screen().contains("All through!") and not window.screen().contains("Not saved")
      expect not window.has_complained()
    }
  })
}

test "Ctrl-Z suspends in a second if the disk has hung, and says what isn't saved" with scenarios {
  on_machine(() => {
    var window = Window.new()
    wait(1s)
    set_disk_fault(:stalled("state/canal"))
    window.shows("{down}\rz", "Used 240 m³")
    window.suspends()
    expect window.process.terminal_output()
      .contains("canal: your latest play is not saved yet: the disk isn't answering")

    set_disk_fault(:ok)
    window.shows("q", "a lock keeper's dry summer")
    window.comes_back()
    window.shows("\r", "Used 240 m³")
  })
}

// What happens in a tenth of a second, on a disk that only answers now and then.
type Beat = rest | move | disk_answers | suspend

// How many undos the save has for the second puzzle.
fn saved_moves() -> Size {
  loaded = summer.decode(read_file_bytes(save_path) else []) else panic("the save is damaged")
  loaded.puzzles[1]?.game.steps().size else 0
}

fn plays_on_a_slow_disk(beats: [Beat]) {
  window = Window.new()
  window.shows("{down}\r", "Target 480")
  wait(1s)
  set_disk_fault(:stalled("state/canal"), optional: true)

  var moved_at = List<MonotonicTime>()
  for beat in beats + List.filled(11, Beat.rest) {
    match beat {
      :rest => {}
      :move => {
        window.process.type_text("s")
        moved_at.push(Clock.monotonic())
      }
      :disk_answers => {
        set_disk_fault(:ok)
        wait(2ms)
        set_disk_fault(:stalled("state/canal"), optional: true)
      }
      :suspend => {
        warnings = window.process.terminal_output().count("not saved yet")
        window.suspends()
        expect saved_moves() == moved_at.size
          or window.process.terminal_output().count("not saved yet") > warnings
        window.shows("", "Target 480")
      }
    }

    wait(100ms)

    // Drawing the notice may take a frame.
    now = Clock.monotonic()
    overdue = moved_at.count(time => now - time > 1s + 50ms)
    expect saved_moves() >= overdue or window.screen().contains("Not saved")
  }

  set_disk_fault(:ok)
}

test "each move is saved in a second, and before the game is suspended, or the player is told" (
  beats: [Beat; 8],
) with scenarios {
  set_time_limit(120s)
  on_machine(() => plays_on_a_slow_disk(beats))
}

test "a move's second includes its wait for the save before it" with scenarios {
  beats: List<Beat> = [:move, :move, :rest, :rest, :rest, :rest, :rest, :rest, :disk_answers]
  on_machine(() => plays_on_a_slow_disk(beats))
}
