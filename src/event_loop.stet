// Runs the pages on the terminal. Saving and signals share their thread, so each pass gives those
// their turn, and any long search has to be left to another thread.
import screen_io { ScreenIo }
import tasks
import terminal
import unix
import extra/term_ui as ui
import ./app { App }
import ./lookout { Desk, Lookout }
import ./saver { Saver }
import ./view

// How long the program has to finish after a signal such as SIGTERM.
const time_to_stop = 5s

// Takes over the terminal, runs the pages until they end, and then puts the terminal back.
pub fn run(edit app: App) -> (ui.Ending, unix.SignalKind?) {
  terminal.full_screen(time_to_stop, screen => with ScreenIo = screen.io() {
    with Lookout = Desk.new() {
      lookout.keep_watch(
        () => ui.run(
          edit app,
          ui.Options { uses_mouse: false, uses_alt: false, redraw_on: saver.status_changed },
          (edit draft, edit provider) => with ui.View = edit provider { run_pass(edit draft) },
        )
      )
    }
  })
}

// This runs again after every key or timer.
pub fn run_pass(edit app: App) {
  view.show(edit app)
  save_before_suspending()

  // This needs no handler, since it does nothing unless a handler has changed the summer.
  Saver.offer(app.summer())

  // However many keys are waiting, the saver gets its turn, and a signal drops the rest.
  if not tasks.yield_now() { ui.quit() }
}

// The library suspends the game at Ctrl-Z, unless a handler takes that key by returning true. This
// one does so only if a signal has come, since a game that's suspended can't end.
fn save_before_suspending() {
  ui.on_event(event => {
    if event is not :key(:char('z'), :ctrl) { return false }
    saver.prepare_to_suspend()
    has_signal_come()
  })
}

// `terminal.full_screen` passes a signal on by canceling this task.
fn has_signal_come() -> Bool { tasks.is_canceled() }
