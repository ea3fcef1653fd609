// What the two rows under the picture say, and that it all fits.
import extra/term_ui as ui
import extra/tui
import /src/app { App }
import /src/puzzles
import /src/rules { Position }
import /src/view
import ./fixtures { AnyButLastPuzzle }
import ./player { Player }

with view

test "a message names the gates that swung, and then what the boat or the water did" {
  set_time_limit(120s)
  for (number, typed, message) in [
    (4, "12", "Gate F opens. Juniper (2) moves into the east lock."),
    (2, "z1x1", "Gate S opens. Barley (1) is through, and sails on with a wave."),
    (6, "1j", "Gate S shuts. 120 m³ runs from the lock into pond J."),
    (8, "adx", "Gates A and D shut. 220 m³ runs from the upper lock into the lower lock."),
    (
      12,
      "cvcdv",
      "Gate D shuts. 240 m³ runs from the upper east lock into the lower east lock. That's more than it can hold, so 240 m³ spills to the river.",
    ),
    (
      1,
      "1x1",
      "Gate S opens. Heron (1) is through. ★★★ All through! You used 200 m³, exactly the target of 200 m³. Press Enter to go on, or R to try again.",
    ),
  ] {
    var player = Player.new(number, (80, 22))
    expect player.message_after(typed) == message
  }
}

// The coach adds a hint to what a move did, so the first puzzle has the most to say.
test "all that's said fits the narrowest window, after any key in any position of the first puzzle" {
  set_time_limit(120s)
  var todo: List<App> = [Player.new(1).app], seen = List<Position>()
  while todo.pop() is some(before) {
    for key in "aszx1hur".chars {
      var player = Player { app: before, session: ui.Session.new((80, 24)) }
      player.reads_all_after(key)
      if seen.has(player.app.sitting().game.now) { continue }
      seen.push(player.app.sitting().game.now)
      todo.push(player.app)
    }
  }

  expect seen.any(position => position.is_solved() and position.water_used() == 3800)
}

test "all that's said fits the narrowest window, after straying from any route" (
  number: AnyButLastPuzzle,
  followed: u8,
  choices: [u8; 30],
) {
  set_time_limit(120s)
  var player = Player.new(number)
  route = player.route()
  for key in route[..followed % (route.size + 1)].chars { player.reads_all_after(key) }

  typed = "asdfgzxcvbjk12345zxcvhhur".char_list()
  for choice in choices { player.reads_all_after(typed[choice % typed.size]) }
}

const met_target = "★★★ All through! You used 200 m³, exactly the target of 200 m³. Press Enter to go on, or R to try again."

test "a finishing move that swung a gate stays before the result, until there's other news" {
  with_last_move = "Gate S opens. Heron (1) is through. {met_target}"
  var player = Player.new(1)
  for typed in ["1x1", "q\r", "\t"] { expect player.message_after(typed) == with_last_move }
  expect player.message_after("h") == met_target and player.message_after("u1") == with_last_move

  _ = player.comes_back()
  expect player.message_after("\r") == met_target and player.message_after("r1xs1") == met_target
}

test "the lesson is the first message if there's no room for it above the picture" {
  lesson = puzzles.settings[1].lesson
  var player = Player.new(2, (80, 23))
  expect player.message_after("") == lesson
  expect not player.types("z").contains("Two boats are going down")

  player = Player.new(2, (80, 24))
  expect player.message_after("")
    == "A [letter] swings a gate, a (letter) raises a paddle, and a number moves a boat."
  for typed in ["", "z"] {
    rows = player.types(typed).lines().map(line => "{line.trim()}")
    expect rows[1..3].join(" ") == lesson
  }
}

test "each kind of message has its own look" {
  refusal = tui.Style { color: :red, bold: true }
  finish = tui.Style { color: :green, bold: true }
  for (typed, start, style) in [
    ("", "Take Heron", tui.Style { italic: true }),
    ("a", "Gate A swings", tui.Style {}),
    ("h", "Press A", tui.Style { color: :yellow }),
    ("s", "Gate S won't", refusal),
    ("1x1", "Gate S opens", finish),
    ("1x1h", "★★★", finish),
    ("1x1s", "Every boat is through.", refusal),
  ] {
    var player = Player.new(1, (80, 22))
    _ = player.types(typed)
    expect player.frame().runs()[19].any(run => run.text.contains(start) and run.style == style)
  }
}
