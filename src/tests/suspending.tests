// Ctrl-Z. not_saved.tests also mixes it with moves, on a slow disk.
import server/scenarios { read_file_bytes, remove_file, set_disk_fault, wait, write_file }
import ./fixtures { app_after, down }
import ./machine { Way, Window, after_z, on_machine, save_path, window_after_z }

test "a move just before Ctrl-Z is saved before the game is suspended" with scenarios {
  on_machine(() => {
    window = Window.new()
    window.shows("\r1", "moves into the lock")
    wait(1s)
    for (key, pause) in [("x", 30ms), ("1", 50ms)] {
      window.process.type_text(key)
      wait(pause)
    }

    window.suspends()
    if each(true, false) {
      window.process.signal(:kill)
      Window.new().shows("", "★★★ 200 of 200")
    } else {
      wait(3s)
      expect window.screen().contains("All through!") and not window.screen().contains("Not saved")
      expect not window.has_complained()
    }
  })
}

test "Ctrl-Z suspends in a second if the disk has hung, and says what isn't saved" with scenarios {
  on_machine(() => {
    var window = Window.new()
    wait(1s)
    set_disk_fault(:stalled("state/canal"))
    window.shows("{down}\rz", "Used 240 m³")
    window.suspends()
    expect window.process.terminal_output()
      .contains("canal: your latest play is not saved yet: the disk isn't answering")

    set_disk_fault(:ok)
    window.shows("q", "a lock keeper's dry summer")
    window.comes_back()
    window.shows("\r", "Used 240 m³")
  })
}

test "Ctrl-Z checks the save, and leaves another sound one alone until it's removed"
    with scenarios {
  on_machine(() => {
    window = window_after_z()
    wait(1s)
    other = app_after(3, "z").summer().encode()
    write_file(save_path, other)
    window.suspends()
    window.shows("", "Not saved")
    expect window.process.terminal_output().contains(
      "canal: your latest play is not saved yet: it would replace a save that wasn't read"
    )
    expect read_file_bytes(save_path) == other

    remove_file(save_path)
    window.suspends()
    expect read_file_bytes(save_path) == app_after(2, "z").summer().encode()
    window.shows("", after_z)
    expect not window.screen().contains("Not saved")
    expect window.process.terminal_output().count("canal: ") == 1
  })
}

test "a signal that comes while Ctrl-Z waits for the disk ends the game, unsuspended"
    with scenarios {
  on_machine(() => {
    window = window_after_z()
    wait(1s)
    set_disk_fault(:stalled("state/canal"))
    window.process.type_text("x\x1a")
    wait(300ms)
    window.process.signal(:term)
    wait(300ms)
    set_disk_fault(:ok)
    expect window.process.wait_for_exit(2s) == Way.term.code
    expect window.times_left() == 1 and not window.has_complained()
  })
}
