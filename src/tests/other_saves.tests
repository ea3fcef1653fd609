// What the game does with a save that isn't its own: a damaged one, or a backup that's put back.
import server/scenarios { read_file, read_file_bytes, remove_file, wait, write_file }
import /src/main
import ./fixtures { down }
import ./machine {
  Window, after_z, on_machine, other_save_complaint, save_path, window_after_two_puzzles,
}

test "damaged saves are set aside, and stay there even after N and Y" with scenarios {
  on_machine(() => {
    window_after_two_puzzles().quits()
    write_file(save_path, "rubbish")
    var window = Window.new()
    window.shows("", "A damaged save was set aside.")
    window.shows("", "Summer: 0 of 12 finished")
    window.shows("\ra1axs1q", "★★★ 200 of 200")
    window.comes_back()
    expect window.screen().contains("★★★ 200 of 200") and not window.screen().contains("damaged")

    window.quits()
    write_file(save_path, "more rubbish")
    window = Window.new()
    window.shows("ny", "A damaged save was set aside.")
    window.quits()
    expect read_file("state/canal/damaged-1") == "rubbish"
    expect read_file("state/canal/damaged-2") == "more rubbish"
  })
}

test "with no terminal, it still says that a damaged save was set aside" with main {
  run_as_written()
  Terminal.attached = false
  Fs.files["home/.local/state/canal/summer"] = copy "rubbish".bytes
  expect main.main() == 1 and Log.lines.has("canal: a damaged save was set aside")
}

// The list has to be showing.
fn Window.quits_unsaved(self) {
  @process.type_text("q")
  expect @process.wait_for_exit(2s) == 1
    and @process.terminal_output().contains(other_save_complaint)
}

// Returns what the save holds once the latest change has had its second.
fn backup() -> List<u8> {
  wait(1s)
  read_file_bytes(save_path) else panic("there's no save")
}

test "a backup that's put back after N and Y is left alone" with scenarios {
  on_machine(() => {
    var window = Window.new()
    window.shows("\r1x1q", "★★★ 200 of 200")
    window.comes_back()
    kept = backup()
    window.shows("ny", "Summer: 0 of 12 finished")
    wait(1s)
    write_file(save_path, kept)
    window.shows("{down}\rz", "Not saved")
    window.shows("q", "in hand")
    window.quits_unsaved()
    expect read_file_bytes(save_path) == kept

    window = Window.new()
    expect window.row("Primrose").ends_with("★★★ 200 of 200")
    expect not window.screen().contains("in hand")
  })
}

test "a backup that this run wrote is left alone, until it's removed" with scenarios {
  on_machine(() => {
    var window = Window.new()
    window.shows("\r1", "moves into the lock")
    kept = backup()
    window.shows("x", "Used 200 m³")
    wait(1s)
    write_file(save_path, kept)
    window.shows("1", "Not saved")
    window.shows("q", "★★★ 200 of 200")
    if each(true, false) {
      window.quits_unsaved()
      expect read_file_bytes(save_path) == kept
    } else {
      remove_file(save_path)
      window.comes_back()
      window.shows("", "★★★ 200 of 200")
    }
  })
}

test "a folder in the save's place is left alone" with scenarios {
  on_machine(() => {
    scenarios.main_host().edit_disk(disk => { disk.folders[save_path] = true })
    window = Window.new(rows: 24)
    window.shows("", "Not saved  the save is not an ordinary file")
    window.shows("{down}\rz", after_z)
    expect window.leaves(:q) == 1
    expect window.process.terminal_output()
      .contains("canal: your latest play was not saved: the save is not an ordinary file")
    expect scenarios.main_host().edit_disk(disk => {
      disk.is_folder(save_path)
        and not (disk.files.keys() + disk.folders.keys()).any(
          path => path.contains("{save_path}/") or path.contains("damaged")
        )
    })
  })
}
