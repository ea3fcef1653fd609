// Which of the terminal's events count as which key.
import extra/term_ui as ui
import extra/tui

pub fn is_letter_pressed(letter: Char) -> Bool {
  ui.is_pressed(:char(letter)) or ui.is_pressed(:char(letter.upper_ascii()))
}

// Some terminals send Ctrl-H for Backspace.
pub fn is_backspace_pressed() -> Bool {
  ui.is_pressed(:backspace) or ui.is_pressed(:char('h'), mods: :ctrl)
}

pub fn on_any_key(handle: fn()) {
  ui.on_event(event => {
    if not is_key_for_page(event) { return false }
    handle()
    true
  })
}

// Ctrl-C, Ctrl-L and Ctrl-Z are left to the library, which quits, redraws and suspends.
pub fn is_key_for_page(event: tui.Event) -> Bool {
  match event {
    :key(:char('c' | 'l' | 'z'), :ctrl) => false
    :key(_, _) => true
    :unknown(sent) => is_unnamed_key(sent)
    else => false
  }
}

const numbers = ascii_set("0123456789;")

// The library has no name for some keys, such as the keypad's 5, and passes them on just as it does
// a terminal's own reports. A report has another ending, or more than numbers before it.
fn is_unnamed_key(sent: [u8]) -> Bool {
  if sent.starts_with("\x1bO") or not sent.starts_with("\x1b") { return true }
  rest = sent.strip_prefix("\x1b[") else return false
  is_end_of_paste = rest == "201~".bytes
  rest[rest.skip(0, numbers)..] is ['E' | 'G' | 'e' | 'u' | '~'] and not is_end_of_paste
}
