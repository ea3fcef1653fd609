// The ways to quit, and what each leaves on the terminal and in the save.
import server/scenarios {
  read_file, read_file_bytes, remove_file, set_disk_fault, wait, write_file,
}
import /src/main
import /src/view
import ./fixtures { app_after, down }
import ./machine {
  Way, Window, after_z, on_machine, other_save_complaint, save_path, window_after_z,
}
import ./player { Player }

test "q quits, and the terminal is put back" with main {
  // If the q were lost, the program would rightly keep running.
  run_as_written()
  Stdin.after(1s, "\r")
  Stdin.after(2s, "qq")
  expect main.main() == 0 and Terminal.mode is :normal
  expect Stdout.out.contains("Primrose Lock, 2 May")
}

test "Ctrl-C isn't a success" with main {
  run_as_written()
  Stdin.after(1s, "\x03")
  expect main.main() == 130
}

test "the terminal is put back after SIGTERM" with main {
  run_as_written()  // If the signal were lost, the program would rightly keep running.
  Signals.after(1s, :term)
  _ = main.main()
  expect Terminal.mode is :normal and Signals.exit_signal == :term
}

test "Ctrl-C quits from a puzzle, and from a page that asks for any key" with view {
  var player = Player.new(1)
  _ = player.types("{each("", "?", "w")}\x03")
  expect player.session.has_quit()
}

test "however the player quits, the last key is saved" with scenarios {
  on_machine(() => {
    var window = Window.new()
    set_disk_fault(:slow(300ms))
    window.shows("{down}\rz", "Used 240 m³")
    window.starts_to_leave(each(Way.all))

    // A signal that comes during the last save doesn't stop it.
    wait(250ms)
    window.process.signal(:hup)
    expect window.process.wait_for_exit(10s) is not none
    set_disk_fault(:ok)
    Window.new().shows("\r", "Used 240 m³")
  })
}

test "with a file in the folder's place, play goes on and quitting says that it's lost"
    with scenarios {
  on_machine(() => {
    write_file("state", "plain")
    window = Window.new()
    window.shows("", "Not saved  the place for the save is not a folder")
    window.shows("{down}\rz", "Used 240 m³")
    window.shows("", "Not saved")
    window.starts_to_leave(each(Way.all))
    expect window.process.wait_for_exit(2s) == 1 and read_file("state") == "plain"
    expect window.process.terminal_output()
      .contains("canal: your latest play was not saved: the place")
  })
}

test "quitting with nothing changed is no failure, even if nothing can be saved" with scenarios {
  on_machine(() => {
    write_file("state", "plain")
    window = Window.new()
    window.shows(down, ">  2")
    window.quits()
  })
}

fn window_after_first_puzzle() -> Window {
  window = Window.new()
  window.shows("\r1x1", "All through!")
  wait(1s)
  window
}

test "quitting writes a save again that has been removed or damaged" with scenarios {
  on_machine(() => {
    window = window_after_first_puzzle()
    (way, is_damaged) = (each(Way.all), each(false, true))
    if is_damaged { write_file(save_path, "rubbish") } else { remove_file(save_path) }
    expect window.leaves(way) == way.code and not window.has_complained()
    expect read_file("state/canal/damaged-1") == if is_damaged { "rubbish" } else { none }
    Window.new().shows("", "★★★ 200 of 200")
  })
}

test "quitting leaves another sound save alone, and says so if anything was played" with scenarios {
  on_machine(() => {
    var window = window_after_first_puzzle()
    (way, other) = (each(Way.all), app_after(2, "z").summer().encode())
    write_file(save_path, other)
    expect window.leaves(way) == 1
      and window.process.terminal_output().contains(other_save_complaint)
    expect read_file_bytes(save_path) == other

    window = Window.new()
    wait(1s)
    third = app_after(3, "z").summer().encode()
    write_file(save_path, third)
    window.quits()
    expect not window.has_complained() and read_file_bytes(save_path) == third
  })
}

test "quitting needs no room on the disk if the save is as the game left it" with scenarios {
  on_machine(() => {
    window = window_after_first_puzzle()
    set_disk_fault(:full, optional: true)
    expect window.leaves(:q) == 0 and not window.has_complained()
  })
}

type Mishap = removed | damaged | replaced | disk_fills | disk_clears

type Event = key(u8) | pause | mishap(Mishap)

fn suffer(mishap: Mishap) {
  match mishap {
    :removed => if read_file_bytes(save_path) is not none { remove_file(save_path) }
    :damaged => write_file(save_path, "rubbish")
    :replaced => write_file(save_path, app_after(3, "z").summer().encode())
    :disk_fills => set_disk_fault(:full, optional: true)
    :disk_clears => set_disk_fault(:ok)
  }
}

test "whatever has happened to the save, quitting keeps all that was played or says that it can't" (
  events: [Event; 6],
  way: Way,
) with scenarios {
  on_machine(() => {
    window = Window.new()
    window.shows("{down}\r", "Target 480")
    var typed = ""
    for event in events {
      match event {
        :key(choice) => {
          key = "{Char("z1x2as"[choice % 6])}"
          window.process.type_text(key)
          typed.add(key)
        }
        :pause => wait(200ms)
        :mishap(mishap) => suffer(mishap)
      }

      wait(10ms)
    }

    code = window.leaves(way)
    is_kept = read_file_bytes(save_path) == app_after(2, typed).summer().encode()
    expect code == if is_kept { way.code } else { 1 }
    expect window.process.terminal_output().contains("your latest play was not saved") != is_kept
  })
}

test "in a window that's too small, Q quits and no other key does anything" with scenarios {
  on_machine(() => {
    var window = window_after_z()
    window.process.resize(79, 24)
    window.shows("", "79 by 24")
    expect window.screen().words().list().join(" ")
      == "The canal needs a window of 80 by 22, and this one is 79 by 24. Make it larger, or press Q to quit."
    window.process.type_text("xuq")
    expect window.process.wait_for_exit(2s) == 0 and not window.has_complained()

    window = Window.new(rows: 24)
    window.shows("\r", after_z)
    window.shows("u", "Undone.")
    window.shows("u", "There's nothing to undo.")
  })
}
