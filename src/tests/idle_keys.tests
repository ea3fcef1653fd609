// Keys that do nothing, and the pages on which any key will do.
import extra/tui
import /src/view
import ./fixtures { down }
import ./player { Player, is_for_every_page, question }

with view

const idle_answer = "That key does nothing here. Press ? for help."

test "a key that makes no move says why" {
  var player = Player.new(1)
  expect player.types("j").contains("This canal has no side pond J.")
  expect player.types("2").contains("This canal has no boat 2.")
  expect player.types("é").contains("That key does nothing here.")
  expect player.types("u").contains("There's nothing to undo.")
  expect player.types("r").contains("This is the start already.")
}

test "Enter, Tab and the arrows say that they do nothing in an unfinished puzzle" {
  var player = Player.new(2, (80, 22))
  expect player.types(each("\r", "\t", "\x1b[A", down, "\x1b[C", "\x1b[D")).contains(idle_answer)
}

test "an unfinished puzzle answers every key" (key: tui.Key, mods: tui.Mods) {
  if is_for_every_page(key, mods) { return }

  var player = Player.new(2)
  player.session.send_event(:key(key, mods))
  screen = player.types("")
  expect player.app.page is not :puzzle or player.app.sitting().outcome is not :opened
  if key is not :char(_) | :backspace | :escape { expect screen.contains(idle_answer) }
}

test "a page that asks for any key takes any key" (key: tui.Key, mods: tui.Mods) {
  if is_for_every_page(key, mods) { return }

  var player = Player.new(1)
  expect player.types(each("?", "w")).contains("Any key")
  player.session.send_event(:key(key, mods))
  expect player.types("").contains("U undo") and player.app.sitting().outcome is :opened
}

const keypad_fives: List<Text> = ["\x1b[E", "\x1b[G", "\x1bOE"]

// Expects these bytes to count as a key that does nothing, or else as no key, wherever they arrive.
fn expect_idle(sent: [u8], is_key: Bool) {
  (typed, before, after) = each(
    ("z", "240 m³ runs from the reservoir", idle_answer),
    ("z?", "How to keep a lock", "U undo"),
    ("zw", "Watching the old keeper.", "U undo"),
    ("zqn", question, "N new summer"),
  )
  var player = Player.new(2), parser = tui.InputParser.new(sent.size + 1)
  expect player.types(typed).contains(before)
  kept = player.app.summer()

  parser.push(sent)
  parser.flush()
  while parser.next_without_alt() is some(event) { player.session.send_event(event) }
  expect player.types("").contains(if is_key { after } else { before })
  expect player.app.summer() == kept
}

test "the keypad's 5 is a key, with Num Lock off" { expect_idle(each(keypad_fives), is_key: true) }

// A terminal adds 1 to the bits of the modifiers and locks that are on.
type Modifiers = Int where 2 <= it <= 256

test "every key that the library has no name for is a key" (choice: u8, modifiers: Modifiers) {
  keypad = "jklmnopqrstuvwxyEIX".char_list().map(last => "\x1bO{last}")
  others: List<Text> = [
    "\x1b[1;{modifiers}E",
    "\x1bO{modifiers}E",
    "\x1b[e",
    "\x1b[57427~",
    "\x1b[57427;{modifiers}u",
  ]

  all_keys = keypad + others
  expect_idle(all_keys[choice % all_keys.size], is_key: true)
}

test "a letter from a keyboard that doesn't send UTF-8 is a key" {
  expect_idle([each(0xa3, 0xe9)], is_key: true)
}

test "nothing that a terminal reports of its own accord is a key, and nor is a paste" (
  choice: u8,
  number: u8,
) {
  reports: List<Text> = [
    "\x1b[I",  // the focus
    "\x1b[O",
    "\x1b[?997;1n",                 // light or dark
    "\x1b[48;24;80;{number};640t",  // the window's size
    "\x1b[12;{number}R",            // the cursor
    "\x1b[<0;{number};1M",          // the mouse
    "\x1b[97;1:3u",                 // a key's release
    "\x1b[0n",                      // replies
    "\x1b[?{number}u",
    "\x1b[?1;2c",
    "\x1b[>0;{number};1c",
    "\x1b[?2026;2$y",
    "\x1b]11;rgb:0/0/0\x07",
    "\x1bP>|xterm({number})\x1b\\",
    "\x1b[200~1x1\x1b[201~",
    "\x1b[201~",
  ]

  expect_idle(reports[choice % reports.size], is_key: false)
}
