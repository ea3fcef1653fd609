// How the pages fit the window. What they do is tested by subject, in tests/.
import ./tests/fixtures { AnyButLastPuzzle, press_keys, sitting_of }
import ./tests/player { Player, message_on }

with view

test "a window that's too small says so, and the game is still there afterward" {
  var player = Player.new(1)
  _ = player.types("x")
  player.session.resize((60, 20))
  expect player.types("z").contains("needs a window of 80 by 22")
  player.session.resize((80, 22))
  expect player.types("").contains("locks +200")
}

test "the help fits the smallest window, with the puzzle's lesson" {
  var player = Player.new(8, (80, 22))
  expect player.types("").contains("In a staircase")
  screen = player.types("?")
  expect screen.contains("How to keep a lock") and screen.contains("should go last.")
  expect screen.contains("You can skip the gates' keys.")
  expect words.help.lines().all(line => screen.contains(line))
  expect player.types("x").contains("locks 0, rivers 0")
}

type Columns = Int where 0 <= it <= 140
type Rows = Int where 0 <= it <= 40
type Step = key(u8) | wait | resize(Columns, Rows)

test "no keys, waits or window sizes make it panic" (number: AnyButLastPuzzle, steps: [Step; 40]) {
  typed = "asdfgzxcvbjk12345asdfzxcv12urhw?\r".char_list()
  var player = Player.new(number)
  for step in steps {
    match step {
      :key(choice) => _ = player.types("{typed[choice % typed.size]}")
      :wait => _ = player.waits(3)
      :resize(columns, rows) => player.session.resize((columns, rows))
    }
  }

  player.session.resize((80, 24))
  expect not player.types("").contains("…") and not player.session.has_quit()
}

test "any boat's last move fits beside the longest result" {
  first = puzzles.settings[0]
  ending = words.verdict(3900, 1320)
  for boat in puzzles.settings.flat_map(setting => setting.plan.boats) {
    var setting = copy first
    setting.plan.boats[0].name = boat.name
    var sitting = sitting_of(setting)
    var session = ui.Session.new((80, 22))
    press_keys(edit sitting, "1x1")
    frame = session.render((edit provider) => with ui.View = edit provider {
      show_sitting(sitting, 1, 22, messages.of_finish(sitting, ending))
    })

    expect message_on(frame.text(), rows_below: 0)
      == "Gate S opens. {boat.name} (1) is through. {ending}"
  }
}
