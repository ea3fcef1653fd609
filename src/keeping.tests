// These tests run the real main, again and again, on a simulated machine with a disk of its own.
import codec
import extra/tui
import server/scenarios {
  HostProcess, becomes_true, power_loss, read_file, read_file_bytes, remove_file, set_disk_fault,
  start_command, wait, write_file,
}
import ./main
import ./summer
import ./tests/fixtures { app_after }

const down = "\x1b[B"
const save_path = "state/canal/summer"

fn on_machine(story: fn()) {
  scenarios.run(main.main, autostart: false, settings: ["XDG_STATE_HOME=state"], story)
}

type Window { process: HostProcess }

// Starts the program at 80 by 22, and waits for the list.
fn Window.new() -> Window {
  window = Window { process: start_command("", has_terminal: true) }
  window.process.resize(80, 22)
  window.shows("", "Your best")
  window
}

fn Window.screen(self) -> Text {
  var pane = tui.Pane.new(80, 22, 0)
  _ = pane.push(@process.terminal_output().bytes)
  pane.frame(0).text()
}

// Types the keys, and waits for the screen to show the text.
fn Window.shows(self, keys: Str, text: Str) {
  @process.type_text(keys)
  _ = becomes_true(2s, () => @screen().contains(text))
  expect @screen().contains(text)
}

fn Window.row(self, name: Str) -> Text {
  @screen().lines().first_where(line => line.contains(name)) else panic("{name} isn't listed")
}

// The list has to be showing.
fn Window.quits(self) {
  @process.type_text("q")
  expect @process.wait_for_exit(2s) == 0
}

fn Window.comes_back(edit self) {
  @quits()
  self = Window.new()
}

const after_two = "Summer: 2 of 12 finished, 5 of 36 stars, 920 m³ against 680"

fn window_after_two_puzzles() -> Window {
  var window = Window.new()
  window.shows("", "Summer: 0 of 12 finished")
  window.shows("\ra1axs1\rzxza1axs1sza2axs2q", after_two)
  window.comes_back()
  window
}

test "results, games and their histories are there after coming back" with scenarios {
  on_machine(() => {
    var window = window_after_two_puzzles()
    window.shows("", after_two)
    expect window.row("Primrose").ends_with("★★★ 200 of 200")
    expect window.row("Miller").starts_with(">")
      and window.row("Miller").ends_with("★★☆ 720 of 480")

    window.shows("\x1b[A\r", "You used   200 m³")
    window.shows("uuuuuu", "Undone. Press A to open the gate.")
    window.shows("u", "There's nothing to undo.")
    window.shows("aq{down}\rrza1axs1sza2axs2rq", "480 of 480")
    window.comes_back()
    expect window.row("Primrose").ends_with("★★★ 200 of 200   in hand")
    expect window.row("Miller").ends_with("★★★ 480 of 480")
    window.shows("", "Summer: 2 of 12 finished, 6 of 36 stars, 680 m³ against 680")
  })
}

test "one undo takes back a move with its gates after coming back" with scenarios {
  on_machine(() => {
    var window = Window.new()
    window.shows("{down.repeat(5)}\r1j", "Drawn 0 m³: locks -120, side ponds +120, rivers 0")
    window.shows("", "[S]")
    window.shows("q", "in hand")
    window.comes_back()
    window.shows("\ru", "/S/")
    window.shows("", "Drawn 0 m³: locks 0, side ponds 0, rivers 0")

    // Boat 1 is in the full lock, since gate A is her next.
    window.shows("1", "Gate A won't open: the lock is 3.60 m higher")
    window.shows("ur", "This is the start already.")
  })
}

// The program wrote this before boats and paddles swung gates, after `a1axs1` in the first puzzle
// and `za1ax` in the second.
const earlier_save = """
  gmQg+n9sgjgUTpVmwV8YwXL9AMFfGMFMmgDBXxjBcv0AwV8YwQPkAcFfGMFy/QHBXxjBTJoAZsFfGMFy
  /QDBXxjBTJoAwV8YwXL9AMFfGMED5AHBXxjBcv0BwV8YwUyaAII4FE6V4GXBXxjBA+QAwV8YwXL9AMFf
  GMFMmgDBXxjBcv0AwV8YwQPkAeDg4ODg4ODg4OABYPwguw==
  """

test "a save from before moves swung gates has the same games, undo steps and results"
    with scenarios {
  on_machine(() => {
    write_file(
      save_path,
      codec.from_base64(earlier_save.replace("\n", "")) else panic("it's base64"),
    )
    window = Window.new()
    expect not window.screen().contains("damaged")
    expect window.row("Primrose").ends_with("★★★ 200 of 200")
    expect window.row("Miller").ends_with("in hand")
    for (choice, undos) in [("", 5), ("\x1b[A", 6)] {
      window.shows("{choice}\r{"u".repeat(undos - 1)}8", "no boat 8")
      window.shows("u", "Undone.")
      window.shows("r", "This is the start already.")
      window.shows("u", "There's nothing to undo.")
      window.shows("q", "★★★ 200 of 200")
    }
  })
}

test "however the player quits, the last key is saved" with scenarios {
  on_machine(() => {
    var window = Window.new()
    set_disk_fault(:slow(300ms))
    window.shows("{down}\rz", "Used 240 m³")
    match each("q", "ctrl-c", "term", "hup") {
      "q" => window.process.type_text("qq")
      "ctrl-c" => window.process.type_text("\x03")
      "term" => window.process.signal(:term)
      else => window.process.signal(:hup)
    }

    // A signal that comes during the last save doesn't stop it.
    wait(250ms)
    window.process.signal(:hup)
    expect window.process.wait_for_exit(10s) is not none
    set_disk_fault(:ok)
    Window.new().shows("\r", "Used 240 m³")
  })
}

test "a second window is turned away, and a kill or a power cut blocks nothing" with scenarios {
  on_machine(() => {
    first = Window.new()
    first.shows("{down.repeat(5)}\rs1sjz", "locks -360")
    wait(1s)
    before = read_file_bytes(save_path)
    second = start_command("", has_terminal: true)
    expect second.wait_for_exit(2s) == 1 and read_file_bytes(save_path) == before
    expect second.terminal_output().trim() == "canal: this summer is already open in another window"

    if each(true, false) { first.process.signal(:kill) } else { power_loss() }
    window = Window.new()
    expect window.row("Thrift").ends_with("in hand")
    window.shows("\r", "Drawn 0 m³: locks -360, side ponds +120, rivers +240")
    window.shows("u", "Drawn 0 m³: locks -120, side ponds +120, rivers 0")
  })
}

test "a kill or a power cut during a save leaves the old summer or the new" with scenarios {
  on_machine(() => {
    first = window_after_two_puzzles()
    first.shows("\r", "Miller's Drop, 14 May")
    wait(1s)
    set_disk_fault(:slow(100ms))
    first.process.type_text("r")
    wait(50ms * each(1..=5))
    if each(true, false) { first.process.signal(:kill) } else { power_loss() }

    set_disk_fault(:ok)
    Window.new().shows("", after_two)
  })
}

test "N and Y forget the save too, and N and Q don't" with scenarios {
  on_machine(() => {
    var window = window_after_two_puzzles()
    window.shows("n", "Forget this summer?")
    window.shows("q", "N new summer")
    window.shows("", after_two)

    window.shows("ny", "Summer: 0 of 12 finished")
    window.comes_back()
    window.shows("", "Summer: 0 of 12 finished")
    expect window.row("Primrose").starts_with(">")
    window.shows("{down}\ru", "There's nothing to undo.")
  })
}

test "damaged saves are set aside, and stay there even after N and Y" with scenarios {
  on_machine(() => {
    window_after_two_puzzles().quits()
    write_file(save_path, "rubbish")
    var window = Window.new()
    window.shows("", "A damaged save was set aside.")
    window.shows("", "Summer: 0 of 12 finished")
    window.shows("\ra1axs1q", "★★★ 200 of 200")
    window.comes_back()
    expect window.screen().contains("★★★ 200 of 200") and not window.screen().contains("damaged")

    window.quits()
    write_file(save_path, "more rubbish")
    window = Window.new()
    window.shows("ny", "A damaged save was set aside.")
    window.quits()
    expect read_file("state/canal/damaged-1") == "rubbish"
    expect read_file("state/canal/damaged-2") == "more rubbish"
  })
}

test "with a file in the folder's place, play goes on and quitting says that it's lost"
    with scenarios {
  on_machine(() => {
    write_file("state", "plain")
    window = Window.new()
    window.shows("", "Not saved  the place for the save is not a folder")
    window.shows("{down}\rz", "Used 240 m³")
    window.shows("", "Not saved")
    match each("q", "ctrl-c", "term") {
      "q" => window.process.type_text("qq")
      "ctrl-c" => window.process.type_text("\x03")
      else => window.process.signal(:term)
    }

    expect window.process.wait_for_exit(2s) == 1 and read_file("state") == "plain"
    expect window.process.terminal_output()
      .contains("canal: your latest play was not saved: the place")
  })
}

test "quitting with nothing changed is no failure, even if nothing can be saved" with scenarios {
  on_machine(() => {
    write_file("state", "plain")
    window = Window.new()
    window.shows(down, ">  2")
    window.quits()
  })
}

test "once the folder can be made, the next change or quitting saves everything" with scenarios {
  on_machine(() => {
    write_file("state", "plain")
    var window = Window.new()
    window.shows("{down}\rzq", "in hand")
    wait(1s)
    remove_file("state")
    if each(true, false) {
      window.shows("\rxq", "a lock keeper's dry summer")
      expect not window.screen().contains("Not saved")
    }

    window.comes_back()
    window.shows("\r", "Used 240 m³")
  })
}

test "a full disk is reported from the start, and costs nothing that was saved" with scenarios {
  on_machine(() => {
    window_after_two_puzzles().quits()
    set_disk_fault(:full)
    window = Window.new()
    window.shows("", "Not saved  the disk is full")
    window.shows("ny", "Summer: 0 of 12 finished")
    window.process.type_text("q")
    expect window.process.wait_for_exit(2s) == 1

    set_disk_fault(:ok)
    Window.new().shows("", after_two)
  })
}

test "keys don't wait for a disk that has hung, and the player is told" with scenarios {
  on_machine(() => {
    var window = Window.new()
    wait(1s)
    set_disk_fault(:stalled("state/canal"))
    window.shows("{down}\rz", "Used 240 m³")
    window.shows("xzq", "Not saved  the disk isn't answering")
    if each(true, false) {
      window.process.type_text("q")
      expect window.process.wait_for_exit(40s) == 1
      return set_disk_fault(:ok)
    }

    set_disk_fault(:ok)
    window.shows("", "a lock keeper's dry summer")
    window.comes_back()
    window.shows("\r", "Used 480 m³")
  })
}

const the_words = "canal: your latest play was not saved: it would replace a save that wasn't read"

// The list has to be showing.
fn Window.quits_unsaved(self) {
  @process.type_text("q")
  expect @process.wait_for_exit(2s) == 1 and @process.terminal_output().contains(the_words)
}

// Returns what the save holds once the latest change has had its second.
fn backup() -> List<u8> {
  wait(1s)
  read_file_bytes(save_path) else panic("there's no save")
}

test "a backup that's put back after N and Y is left alone" with scenarios {
  on_machine(() => {
    var window = Window.new()
    window.shows("\r1x1q", "★★★ 200 of 200")
    window.comes_back()
    kept = backup()
    window.shows("ny", "Summer: 0 of 12 finished")
    wait(1s)
    write_file(save_path, kept)
    window.shows("{down}\rz", "Not saved")
    window.shows("q", "in hand")
    window.quits_unsaved()
    expect read_file_bytes(save_path) == kept

    window = Window.new()
    expect window.row("Primrose").ends_with("★★★ 200 of 200")
    expect not window.screen().contains("in hand")
  })
}

test "a backup that this run wrote is left alone, until it's removed" with scenarios {
  on_machine(() => {
    var window = Window.new()
    window.shows("\r1", "moves into the lock")
    kept = backup()
    window.shows("x", "Used 200 m³")
    wait(1s)
    write_file(save_path, kept)
    window.shows("1", "Not saved")
    window.shows("q", "★★★ 200 of 200")
    if each(true, false) {
      window.quits_unsaved()
      expect read_file_bytes(save_path) == kept
    } else {
      remove_file(save_path)
      window.comes_back()
      window.shows("", "★★★ 200 of 200")
    }
  })
}

// The ways to quit, each with the exit code that a shell would report for it.
table Way | code: Int {
  q       | 0
  ctrl_c  | 130
  term    | 143
  hang_up | 129
}

// A puzzle has to be showing. Returns the exit code.
fn Window.leaves(self, way: Way) -> Int? {
  match way {
    :q => @process.type_text("qq")
    :ctrl_c => @process.type_text("\x03")
    :term => @process.signal(:term)
    :hang_up => @process.signal(:hup)
  }

  @process.wait_for_exit(40s)
}

fn Window.has_complained(self) -> Bool { @process.terminal_output().contains("canal: ") }

fn window_after_first_puzzle() -> Window {
  window = Window.new()
  window.shows("\r1x1", "All through!")
  wait(1s)
  window
}

test "quitting writes a save again that has been removed or damaged" with scenarios {
  on_machine(() => {
    window = window_after_first_puzzle()
    (way, is_damaged) = (each(Way.all), each(false, true))
    if is_damaged { write_file(save_path, "rubbish") } else { remove_file(save_path) }
    expect window.leaves(way) == way.code and not window.has_complained()
    expect read_file("state/canal/damaged-1") == if is_damaged { "rubbish" } else { none }
    Window.new().shows("", "★★★ 200 of 200")
  })
}

test "quitting leaves another sound save alone, and says so if anything was played" with scenarios {
  on_machine(() => {
    var window = window_after_first_puzzle()
    (way, other) = (each(Way.all), app_after(2, "z").summer().encode())
    write_file(save_path, other)
    expect window.leaves(way) == 1 and window.process.terminal_output().contains(the_words)
    expect read_file_bytes(save_path) == other

    window = Window.new()
    wait(1s)
    third = app_after(3, "z").summer().encode()
    write_file(save_path, third)
    window.quits()
    expect not window.has_complained() and read_file_bytes(save_path) == third
  })
}

test "quitting needs no room on the disk if the save is as the game left it" with scenarios {
  on_machine(() => {
    window = window_after_first_puzzle()
    set_disk_fault(:full, optional: true)
    expect window.leaves(:q) == 0 and not window.has_complained()
  })
}

type Mishap = removed | damaged | replaced | disk_fills | disk_clears
type Event = key(u8) | pause | mishap(Mishap)

fn suffer(mishap: Mishap) {
  match mishap {
    :removed => if read_file_bytes(save_path) is not none { remove_file(save_path) }
    :damaged => write_file(save_path, "rubbish")
    :replaced => write_file(save_path, app_after(3, "z").summer().encode())
    :disk_fills => set_disk_fault(:full, optional: true)
    :disk_clears => set_disk_fault(:ok)
  }
}

test "whatever has happened to the save, quitting keeps all that was played or says that it can't" (
  events: [Event; 6],
  way: Way,
) with scenarios {
  on_machine(() => {
    window = Window.new()
    window.shows("{down}\r", "Target 480")
    var typed = ""
    for event in events {
      match event {
        :key(choice) => {
          key = "{Char("z1x2as"[choice % 6])}"
          window.process.type_text(key)
          typed.add(key)
        }
        :pause => wait(200ms)
        :mishap(mishap) => suffer(mishap)
      }

      wait(10ms)
    }

    code = window.leaves(way)
    is_kept = read_file_bytes(save_path) == app_after(2, typed).summer().encode()
    expect code == if is_kept { way.code } else { 1 }
    expect window.process.terminal_output().contains("your latest play was not saved") != is_kept
  })
}

// Presses Ctrl-Z, and returns as the game gives the terminal up. The simulated machine then resumes
// it by itself, so this is the time to look at what a kill would leave.
fn Window.suspends(self) {
  leaves_the_screen = "\x1b[?1049l"
  before = @process.terminal_output().count(leaves_the_screen)
  @process.type_text("\x1a")
  for _ in 0..=200 {
    if @process.terminal_output().count(leaves_the_screen) > before { return }
    wait(5ms)
  }

  panic("it took over a second to suspend")
}

test "a move just before Ctrl-Z is saved before the game is suspended" with scenarios {
  on_machine(() => {
    window = Window.new()
    window.shows("\r1", "moves into the lock")
    wait(1s)
    for (key, pause) in [("x", 30ms), ("1", 50ms)] {
      window.process.type_text(key)
      wait(pause)
    }

    window.suspends()
    if each(true, false) {
      window.process.signal(:kill)
      Window.new().shows("", "★★★ 200 of 200")
    } else {
      wait(3s)
      expect window.screen().contains("All through!") and not window.screen().contains("Not saved")
      expect not window.has_complained()
    }
  })
}

test "Ctrl-Z suspends in a second if the disk has hung, and says what isn't saved" with scenarios {
  on_machine(() => {
    var window = Window.new()
    wait(1s)
    set_disk_fault(:stalled("state/canal"))
    window.shows("{down}\rz", "Used 240 m³")
    window.suspends()
    expect window.process.terminal_output()
      .contains("canal: your latest play is not saved yet: the disk isn't answering")

    set_disk_fault(:ok)
    window.shows("q", "a lock keeper's dry summer")
    window.comes_back()
    window.shows("\r", "Used 240 m³")
  })
}

// What happens in a tenth of a second, on a disk that only answers now and then.
type Beat = rest | move | disk_answers | suspend

// How many undos the save has for the second puzzle.
fn saved_moves() -> Size {
  loaded = summer.decode(read_file_bytes(save_path) else []) else panic("the save is damaged")
  loaded.puzzles[1]?.game.steps().size else 0
}

fn plays_on_a_slow_disk(beats: [Beat]) {
  window = Window.new()
  window.shows("{down}\r", "Target 480")
  wait(1s)
  set_disk_fault(:stalled("state/canal"), optional: true)

  var moved_at = List<MonotonicTime>()
  for beat in beats + List.filled(11, Beat.rest) {
    match beat {
      :rest => {}
      :move => {
        window.process.type_text("s")
        moved_at.push(Clock.monotonic())
      }
      :disk_answers => {
        set_disk_fault(:ok)
        wait(2ms)
        set_disk_fault(:stalled("state/canal"), optional: true)
      }
      :suspend => {
        warnings = window.process.terminal_output().count("not saved yet")
        window.suspends()
        expect saved_moves() == moved_at.size
          or window.process.terminal_output().count("not saved yet") > warnings
        window.shows("", "Target 480")
      }
    }

    wait(100ms)

    // Drawing the notice may take a frame.
    now = Clock.monotonic()
    overdue = moved_at.count(time => now - time > 1s + 50ms)
    expect saved_moves() >= overdue or window.screen().contains("Not saved")
  }

  set_disk_fault(:ok)
}

test "each move is saved in a second, and before the game is suspended, or the player is told" (
  beats: [Beat; 8],
) with scenarios {
  set_time_limit(120s)
  on_machine(() => plays_on_a_slow_disk(beats))
}

test "a move's second includes its wait for the save before it" with scenarios {
  beats: List<Beat> = [:move, :move, :rest, :rest, :rest, :rest, :rest, :rest, :disk_answers]
  on_machine(() => plays_on_a_slow_disk(beats))
}
