// Helpers for the scripts, which type into the built program and read its screen.
import net
import tasks
import extra/tui

// Plays the program's output on `screen`, which is a terminal emulator, until that shows `text`.
pub fn wait_for(terminal: net.Conn, edit screen: tui.Pane, text: Str) {
  // The clouds never stop, so the limit has to be on the whole wait.
  give_up_at = Clock.monotonic() + 20s
  while not screen.frame(0).text().contains(text) {
    output = tasks.limit_waits(give_up_at - Clock.monotonic(), () => terminal.next()) catch _ {
      none
    }

    _ = screen.push(output else panic("it didn't show {text}, but {screen.frame(0).text()}"))
  }
}

// Types all the keys at once, and expects the screen to show `text` within `limit`.
pub fn answers(terminal: net.Conn, edit screen: tui.Pane, keys: Str, text: Str, limit: Duration) {
  typed_at = Clock.monotonic()
  terminal.add(keys.bytes)
  wait_for(terminal, edit screen, text)
  taken = Clock.monotonic() - typed_at
  if taken > limit { panic("it took {taken} to show {text}") }
}
