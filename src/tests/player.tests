// A Player types into the pages and reads them, with no terminal and no disk. A test that uses
// one says `with view`.
import extra/term_ui as ui
import extra/tui
import /src/app { App }
import /src/event_loop
import /src/keys
import /src/lookout { Lookout }
import /src/motion
import /src/outlook { Survey }
import /src/rules { Position }
import /src/words
import ./fixtures { down, told }

pub data Player { app: App, session: ui.Session }

// Opens a puzzle from the list.
pub fn Player.new(number: Size, size: (Int, Int) = (80, 24)) -> Player {
  var player = Player { app: App.new(), session: ui.Session.new(size) }
  _ = player.types("{down.repeat(number - 1)}\r")
  player
}

// Returns the text on the screen after these keys.
pub fn Player.types(edit self, typed: Str) -> Text {
  @session.send_keys(typed)
  @frame().text()
}

pub fn Player.frame(edit self) -> tui.Frame {
  @session.render((edit provider) => with ui.View = edit provider {
    event_loop.run_pass(edit @app)
  })
}

// Returns the text on the screen after this many frames.
pub fn Player.waits(edit self, frames: Size) -> Text {
  for _ in 0..frames {
    @session.advance(motion.frame_time)
    _ = @types("")
  }

  @types("")
}

// Returns the screen after these keys and a pause, in which the lookout answers its question.
pub fn Player.pauses_after(edit self, typed: Str) -> Text {
  _ = @types(typed)
  _ = @waits(2)
  answer_question()
  @waits(2)
}

pub fn answer_question() {
  if Lookout.question() is some(asked) { Lookout.answer(asked, Survey.of(asked)) }
}

// Starts again with only what's kept between runs.
pub fn Player.comes_back(edit self) -> Text {
  self = Player { app: App.resume(@app.summer()), session: ui.Session.new((80, 22)) }
  @types("")
}

pub fn Player.route(self) -> Text { @app.sitting().game.puzzle.route_keys() }

pub fn Player.now(self) -> Position { @app.sitting().game.now }

// Returns what the two rows above the list of keys say after these keys.
pub fn Player.message_after(edit self, typed: Str) -> Text {
  message_on(@types(typed), rows_below: 1)
}

pub fn message_on(screen: Str, rows_below: Size) -> Text {
  [first, second, ..] =
    screen.lines().last_items(rows_below + 2) else panic("there are too few rows")
  "{first.trim()} {second.trim()}".trim()
}

// Presses a key, and expects the message to hold all that the player is being told, and to name
// each gate that the key's move swung.
pub fn Player.reads_all_after(edit self, key: Char) {
  before = @now()
  shown = @message_after("{key}")
  sitting = @app.sitting()
  verdict = words.verdict(sitting.game.now.water_used(), sitting.game.puzzle.target)
  is_move = keys.move_for(before.canal.value, key) is not none
  expect shown == told(sitting).text
  if sitting.game.now.is_solved() and sitting.outcome is not :refused(_) {
    has_swung_gates = is_move and before.is_open != sitting.game.now.is_open
    expect if has_swung_gates { shown.ends_with(" {verdict}") } else { shown == verdict }
  }

  if not is_move { return }
  (first_sentence, _) = shown.cut('.')
  for gate, is_open in sitting.game.now.is_open {
    if is_open != before.is_open[gate] { expect first_sentence.contains(" {keys.for_gate(gate)} ") }
  }
}

// Reads the number of undos in the warning, or 0 if there's no warning. One that's under the
// picture is a hint's, and doesn't count.
pub fn undos_shown(screen: Str) -> Int {
  (above_account, _) = screen.cut_text(" m³: locks ")
  if above_account.contains("No way to finish: undo once.") { return 1 }
  figure_after(above_account, "No way to finish: undo") else 0
}

// Reads the figure that follows a label, as in "locks +1,200,".
pub fn figure_after(line: Str, label: Str) -> Int? {
  (_, rest) = line.cut_text("{label} ")
  (figure, _) = (try rest).cut(' ')
  figure.replace(",", "").to_int()
}

pub fn row_of(screen: Str, name: Str) -> Text {
  screen.lines().first_where(line => line.contains(name)) else panic("{name} isn't listed")
}

pub type Width = Int where 80 <= it <= 200

pub const question = "Forget this summer? Y forgets it, any other key keeps it."

// These three quit, redraw and suspend, on every page.
pub fn is_for_every_page(key: tui.Key, mods: tui.Mods) -> Bool {
  mods is :ctrl and key is :char('c' | 'l' | 'z')
}
