// Ctrl-Z. not_saved.tests also mixes it with moves, on a slow disk.
import server/scenarios { set_disk_fault, wait }
import ./fixtures { down }
import ./machine { Window, on_machine }

test "a move just before Ctrl-Z is saved before the game is suspended" with scenarios {
  on_machine(() => {
    window = Window.new()
    window.shows("\r1", "moves into the lock")
    wait(1s)
    for (key, pause) in [("x", 30ms), ("1", 50ms)] {
      window.process.type_text(key)
      wait(pause)
    }

    window.suspends()
    if each(true, false) {
      window.process.signal(:kill)
      Window.new().shows("", "★★★ 200 of 200")
    } else {
      wait(3s)
      expect window.screen().contains("All through!") and not window.screen().contains("Not saved")
      expect not window.has_complained()
    }
  })
}

test "Ctrl-Z suspends in a second if the disk has hung, and says what isn't saved" with scenarios {
  on_machine(() => {
    var window = Window.new()
    wait(1s)
    set_disk_fault(:stalled("state/canal"))
    window.shows("{down}\rz", "Used 240 m³")
    window.suspends()
    expect window.process.terminal_output()
      .contains("canal: your latest play is not saved yet: the disk isn't answering")

    set_disk_fault(:ok)
    window.shows("q", "a lock keeper's dry summer")
    window.comes_back()
    window.shows("\r", "Used 240 m³")
  })
}
