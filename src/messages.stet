// What the player is told in a puzzle, and when. The sentences themselves are in words.stet.
import ./app { Demonstration, Objection, Sitting }
import ./keys
import ./rules { Move, Position }
import ./words

// How a message looks.
pub type Tone = plain | lesson | hint | refusal | finish

// What's in the two rows under the picture.
pub data Message { tone: Tone, text: Text }

// The narrowest window has two rows of this length for a message.
const row_length = 78

// The first arm that fits wins. `is_lesson_shown` is whether the lesson is above the picture.
pub fn of(sitting: Sitting, is_lesson_shown: Bool) -> Message {
  (puzzle, now) = (sitting.game.puzzle.value, sitting.game.now)
  match sitting.outcome {
    :refused(objection) => Message { tone: :refusal, text: reason(objection, now) }
    _ if now.is_solved() => of_finish(sitting, words.verdict(now.water_used(), puzzle.target))
    :asked_for_hint if hint(sitting) is some(text) => Message { tone: :hint, text }
    :asked_for_hint => plain(words.awaiting_hint)
    :opened if not is_lesson_shown => Message { tone: :lesson, text: puzzle.lesson }
    :opened => plain(words.welcome + coaching(sitting))
    :resumed => plain(words.resumed + coaching(sitting))
    :undone => plain(words.undone + coaching(sitting))
    :restarted => plain(words.restarted + coaching(sitting))
    :took_turn(move, before) => plain(report(move, before.value, now, coaching(sitting)))
  }
}

// A demonstration names each key that it presses, and earns no stars.
pub fn of_demonstration(shown: Demonstration, is_lesson_shown: Bool) -> Message {
  if shown.sitting.game.now.is_solved() { return of_finish(shown.sitting, words.target_met) }
  told = of(shown.sitting, is_lesson_shown)
  key = shown.last_key() else return told
  Message { tone: told.tone, text: "{words.key_pressed(key)} {told.text}" }
}

// `ending` takes the place of the last turn's report, unless that has a gate to name.
pub fn of_finish(sitting: Sitting, ending: Str) -> Message {
  now = sitting.game.now
  if sitting.outcome is :took_turn(:boat(boat), before) and before.is_open != now.is_open {
    return Message { tone: :finish, text: "{words.last_arrival(boat, before.value, now)} {ending}" }
  }

  Message { tone: :finish, text: ending }
}

// What's at the top of the picture. It's none unless the game is known to be in a dead end.
pub fn warning(sitting: Sitting) -> Text? {
  undos = try sitting.outlook?.undos
  if undos == 0 { none } else { words.dead_end(undos) }
}

fn plain(take text: Text) -> Message { Message { tone: :plain, text } }

fn reason(objection: Objection, now: Position) -> Text {
  match objection {
    :against_rules(refusal) => words.explain(refusal, now)
    :no_such_move(key) if keys.part_for(key) is some(part) => words.no_such_part(part, key)
    :no_such_move(_) | :idle_key => words.idle_key
    :finished => words.already_finished
    :nothing_to_undo => words.nothing_to_undo
    :at_start => words.already_at_start
  }
}

// Gates and more than a row of advice leave no room to say where a paddle's water came from.
fn report(move: Move, before: Position, now: Position, advice: Str) -> Text {
  is_crowded = before.is_open != now.is_open and advice.char_count() > row_length
  words.describe(move, before, now, omits_source: is_crowded) + advice
}

// What the coach adds to a message, with a space before it, or else nothing.
fn coaching(sitting: Sitting) -> Text {
  if sitting.is_coached and hint(sitting) is some(text) { " {text}" } else { "" }
}

// Gives the next move of the best way on, and says if that misses the target. The game has to be
// unfinished. This is none until it has been surveyed.
fn hint(sitting: Sitting) -> Text? {
  known = try sitting.outlook
  if known.undos > 0 { return words.dead_end_hint(known.undos) }
  move = known.route.moves.first() else panic("an unfinished game's route has a move")
  advice = words.advise(move, sitting.game.now)
  if known.route.water <= sitting.game.puzzle.target { return advice }
  "{advice} {words.forecast(known.route.water)}"
}
