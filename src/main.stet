// canal
//
// Over the Canal Summit, a puzzle game for the terminal.
import cli
import io
import unix
import ./app { App }
import ./event_loop
import ./saver { Saver, Status, Tray }
import ./store { Store, Trouble }
import ./summer { Summer }
import ./words

// Pass boats over a hill by lock, with as little water as you can.
data Options is cli.Cli {}

// Nothing is ever removed, and nothing is renamed over another file, except by a save.
claim never uses files except [io.make_folders, io.lock, io.stat, io.read, io.rename_new, io.save]
claim never uses io.save except [store.Store.write]

// Returns the exit code, and the signal that stopped the game, if one did.
fn play(edit app: App) -> (u8, unix.SignalKind?) {
  (ending, received) = event_loop.run(edit app) catch e {
    // There was no list to say it.
    if Saver.status().has_set_aside { Log.line(words.set_aside_unseen()) }
    return (io.report(1, words.no_terminal("{e}")), none)
  }

  match ending {
    :quit => (0, received)
    :interrupted => (130, received)  // as a shell reports Ctrl-C
  }
}

pub fn main() -> u8 {
  _ = cli.read<Options>("canal") catch e { return cli.report(e) }
  var folder = Store.new(), trouble: Trouble? = none
  loaded = folder.load() catch e {
    if e is :in_use { return io.report(1, words.already_open()) }
    trouble = e
    Summer {}
  }

  var app = App.resume(loaded)
  with Saver = Tray.new(app.summer(), Status { trouble, has_set_aside: folder.has_set_aside }) {
    (code, received) = saver.keep_saving(edit folder, () => play(edit app))
    if saver.why_unsaved() is some(reason) { return io.report(1, words.not_saved(reason)) }

    // If a signal stopped the program, it exits by that signal once main has returned.
    if received is some(signal) { Signals.exit_with_signal(signal) }
    code
  }
}
