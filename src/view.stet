// The pages: what each one shows, and what each key does on it.
import extra/term_ui as ui
import extra/tui { Style }
import ./account { Account }
import ./app { App, Sitting }
import ./canal { Canal }
import ./game { Game }
import ./input { is_backspace_pressed, is_key_for_page, is_letter_pressed, on_any_key }
import ./layout
import ./messages { Message, Tone }
import ./motion
import ./puzzles
import ./rules { Position }
import ./saver { Saver }
import ./scene
import ./words { volume }

// The title, the water's account, two rows for the message and one for the keys.
const text_rows = 5
const lesson_rows = 2
const min_rows = layout.min_rows + text_rows

// How often the clouds move.
const beat_time = 500ms

// The pause between a demonstration's moves.
const pause_time = 600ms

// How often the lookout is asked whether the game can be finished, until it knows.
const lookout_time = 40ms

const bar = Style { color: :numbered(231), background: :numbered(24), bold: true }
const alarm = Style { color: :numbered(231), background: :numbered(124), bold: true }
const muted = Style { dim: true }

// This runs again after every key or timer, so change the state only inside a handler.
pub fn show(edit app: App) {
  ui.with_size((columns, rows) => {
    if columns < layout.min_columns or rows < min_rows {
      ui.text(words.too_small((layout.min_columns, min_rows), (columns, rows)))
      if is_letter_pressed('q') { ui.quit() }
    } else {
      match app.page {
        :list => list_page(edit app)
        :question => question_page(edit app)
        :help => help_page(edit app)
        :demonstration(_) => demonstration_page(edit app, rows)
        :puzzle => puzzle_page(edit app, rows)
      }
    }
  })
}

// On every page, this says so if play isn't being saved.
fn title_bar(left: Str, right: Str) {
  ui.row(gap: 1, padding: (1, 0), style: bar, () => {
    ui.label(left, width: :fill)
    if Saver.status().trouble is not none { ui.label(" Not saved ", style: alarm) }
    ui.label(right)
  })
}

// Lists keys, each with what it does.
fn key_line(entries: [(Str, Str)]) {
  var runs = List<tui.Run>()
  for (key, action) in entries {
    runs.push(tui.Run { text: " {key}", style: Style { bold: true } })
    runs.push(tui.Run { text: " {action} ", style: muted })
  }

  ui.styled_text(runs, wraps: false)
}

// Fills the spare room with the canal. With too little room, it shows a sketch. That happens in
// the list, and on any page for one pass while the layout settles.
fn picture(position: Position, moving: motion.Motion? = none, warning: Text? = none) {
  _ = ui.every("clouds", beat_time)
  beat = Size(ui.elapsed().ms() / beat_time.ms())
  ui.canvas((edit frame) => {
    (columns, rows) =
      (max(frame.columns, layout.min_columns), max(frame.rows, layout.min_sketch_rows))
    if rows < layout.min_rows {
      scene.sketch(position, columns, rows, beat).show(edit frame)
    } else {
      scene.draw(position, columns, rows, moving, beat, warning).show(edit frame)
    }
  })
}

fn list_page(edit app: App) {
  show_puzzles(app)
  key_line([("↑ ↓", "choose"), ("Enter", "play"), ("N", "new summer"), ("Q", "quit")])

  if ui.is_pressed(:up) { app.move_selection(-1) }
  if ui.is_pressed(:down) { app.move_selection(1) }
  if ui.is_pressed(:enter) { app.open_selected() }
  if is_letter_pressed('n') { app.ask_to_forget() }
  if is_letter_pressed('q') { ui.quit() }
}

fn question_page(edit app: App) {
  show_puzzles(app)
  ui.label(" {words.forget_question}", style: Style { color: :yellow, bold: true })

  if is_letter_pressed('y') { app.forget() }
  on_any_key(() => app.show_list())
}

fn show_puzzles(app: App) {
  status = Saver.status()
  title_bar("Over the Canal Summit", status.trouble.map(words.why_not_saved) else words.subtitle)

  preview = Position.new(Canal.new(puzzles.settings[app.selected].plan))
  picture(preview)

  list_heading(if status.has_set_aside { words.set_aside } else { "" })
  for index, setting in puzzles.settings {
    is_selected = index == app.selected
    sitting = app.sittings[index]
    best = if sitting?.score() is some(score) {
      "{words.stars(score.used, score.target)} {score.used} of {score.target}"
    } else {
      ""
    }

    gauge = "~".repeat((setting.plan.reservoir * 16).ceil_div(puzzles.reservoir_capacity))
    row = list_row(
      "{if is_selected { ">" } else { " " }}{"{index + 1}".pad_start(3)}",
      setting.name,
      setting.date,
      gauge,
      best,
      if sitting?.is_in_hand() == true { "in hand" } else { "" },
    )
    ui.label(row, style: Style { reverse: is_selected }, align: :center)
  }

  scores = app.sittings.filter_map(sitting => sitting?.score())
  ui.label(
    words.summary(scores, puzzles.settings.size),
    style: Style { color: :cyan },
    align: :center,
  )
}

// The smallest window has no row to spare, so a notice goes above the puzzles' names.
fn list_heading(notice: Str) {
  titles = list_row("", "", "", "Reservoir", "Your best", "")
  runs: List<tui.Run> = [
    tui.Run { text: notice, style: Style { color: :yellow, bold: true } },
    tui.Run { text: titles[notice.size..], style: muted },
  ]

  ui.styled_text(runs, wraps: false, align: :center)
}

fn list_row(number: Str, name: Str, date: Str, gauge: Str, best: Str, mark: Str) -> Text {
  "{number.pad_end(6)}{name.pad_end(20)}{date.pad_end(13)}{gauge.pad_end(17)}{best.pad_end(17)}{mark.pad_end(7)}"
}

fn puzzle_page(edit app: App, rows: Size) {
  told = messages.of(app.sitting(), has_room_for_lesson(rows))
  show_sitting(app.sitting(), app.selected + 1, rows, told)
  key_line([
    ("U", "undo"),
    ("R", "restart"),
    ("H", "hint"),
    ("W", "watch the target met"),
    ("?", "help"),
    ("Q", "puzzles"),
  ])

  if app.sitting().game.now.is_solved() and app.sitting().motion is none {
    result_board(app.sitting().game, is_last: app.selected + 1 == puzzles.settings.size)
  }

  animate(edit app.sitting())
  if app.sitting().outlook is none and ui.every("lookout", lookout_time) {
    app.sitting().ask_lookout()
  }

  if is_letter_pressed('u') or is_backspace_pressed() { app.sitting().undo() }
  if is_letter_pressed('h') { app.sitting().hint() }
  if ui.is_pressed(:char('?')) { app.show_help() }
  if is_letter_pressed('w') { app.show_demonstration() }
  if is_letter_pressed('r') { app.sitting().restart() }
  if is_letter_pressed('q') or ui.is_pressed(:escape) { app.show_list() }
  if app.sitting().game.now.is_solved() and ui.is_pressed(:enter) { app.open_next() }

  ui.on_event(event => {
    if event is :key(:char(key), :plain) {
      app.sitting().press(key)
    } else if is_key_for_page(event) and not app.sitting().game.now.is_solved() {
      app.sitting().press_idle_key()
    } else {
      return false
    }

    true
  })
}

// Sets the water that was used beside the target, once the last boat is out of sight.
fn result_board(finished: Game, is_last: Bool) {
  (used, target) = (finished.now.water_used(), finished.puzzle.target)
  ui.overlay(:center, width: :fixed(48), () => ui.panel("All through", padding: (2, 1), () => {
    ui.label(words.stars(used, target), style: Style { color: :yellow, bold: true }, align: :center)
    for (title, amount, color) in [
      ("You used", used, tui.Color.blue),
      ("Target", target, tui.Color.green),
    ] {
      ui.label("")
      ui.row(gap: 1, () => {
        ui.label("{title.pad_end(8)} {volume(amount).pad_start(8)}")
        ui.label("█".repeat(amount * 24 / max(used, target)), style: Style { color })
      })
    }

    if is_last {
      ui.label("")
      ui.label(words.rain, style: Style { italic: true }, align: :center)
    }
  }))
}

fn animate(edit sitting: Sitting) {
  if sitting.motion is not none and ui.every("frame", motion.frame_time) { sitting.next_frame() }
}

fn demonstration_page(edit app: App, rows: Size) {
  if edit app.page is :demonstration(shown) {
    told = messages.of_demonstration(shown, has_room_for_lesson(rows))
    show_sitting(shown.sitting, app.selected + 1, rows, told)
    animate(edit shown.sitting)
    if shown.sitting.motion is none and ui.every("move", pause_time) { shown.play_next() }
  }

  key_line([(words.watching, ""), ("Any key", "goes back to your own game")])
  on_any_key(() => app.open_selected())
}

fn help_page(edit app: App) {
  title_bar("How to keep a lock", "")
  ui.column(height: :fill, gap: 1, padding: (1, 1), () => {
    ui.text(words.help)
    ui.text(app.sitting().game.puzzle.lesson, style: Style { italic: true })
  })

  key_line([("Any key", "goes back to the canal")])
  on_any_key(() => app.open_selected())
}

fn show_sitting(sitting: Sitting, number: Int, rows: Size, told: Message) {
  puzzle = sitting.game.puzzle
  now = sitting.game.now
  title_bar(
    "{number}. {puzzle.name}, {puzzle.date}",
    "Used {volume(now.water_used())}   Target {volume(puzzle.target)}",
  )
  if has_room_for_lesson(rows) { paragraph(puzzle.lesson, style_of(:lesson)) }
  picture(now, sitting.motion, messages.warning(sitting))
  ui.label(" {words.account(Account.of(now))}", style: Style { color: :cyan })
  paragraph(told.text, style_of(told.tone))
}

fn has_room_for_lesson(rows: Size) -> Bool { rows >= min_rows + lesson_rows }

table style_of(tone: Tone) -> Style {
  :plain   => Style {}
  :lesson  => Style { italic: true }
  :hint    => Style { color: :yellow }
  :refusal => Style { color: :red, bold: true }
  :finish  => Style { color: :green, bold: true }
}

fn paragraph(text: Str, style: Style) {
  ui.column(height: :fixed(2), padding: (1, 0), () => ui.text(text, style: style))
}
