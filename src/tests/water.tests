// The levels, the reservoir and the account, as the screen shows them.
import /src/view
import ./fixtures { AnyButLastPuzzle }
import ./player { Player, figure_after }

with view

test "the account begins with the water that has been drawn" {
  var player = Player.new(1, (80, 22))
  expect player.types("").contains("Drawn 0 m³: locks 0, rivers 0")
  expect player.types("a1ax").contains("Drawn 200 m³: locks +200, rivers 0")
  player = Player.new(6, (80, 22))
  expect player.types("s1sjz").contains("Drawn 0 m³: locks -360, side ponds +120, rivers +240")
}

test "the account adds up with side ponds" {
  var player = Player.new(6)
  expect player.types("jzjx").contains("Drawn 240 m³: locks 0, side ponds 0, rivers +240")
  expect player.types("j").contains("Drawn 240 m³: locks -120, side ponds +120, rivers +240")
}

type Paddle = Size where it < 7

test "the account on the screen adds up, whichever paddles are raised" (
  number: AnyButLastPuzzle,
  paddles: [Paddle; 16],
) {
  var player = Player.new(number)
  for paddle in paddles {
    screen = player.types("{Char("zxcvbjk"[paddle])}")
    line = try screen.lines().first_where(each => each.contains(" m³: locks "))
    used = try figure_after(screen, "Used")
    ponds = figure_after(line, "side ponds") else 0
    expect figure_after(line, "Drawn") == used
    expect (try figure_after(line, "locks")) + ponds + (try figure_after(line, "rivers")) == used
  }
}

test "any figure that's called the reservoir is what the reservoir holds" (
  number: AnyButLastPuzzle,
  paddles: [Paddle; 8],
) {
  var player = Player.new(number)
  for paddle in paddles { _ = player.types("{Char("zxcvbjk"[paddle])}") }
  lines = player.waits(30).lines().filter(line => line.contains("Reservoir "))
  expect not lines.is_empty()
  for line in lines {
    expect figure_after(line, "Reservoir") == player.app.sitting().game.now.reservoir
  }
}

test "a side pond's key is shown as a paddle's, with the pond's level" {
  set_time_limit(120s)
  var player = Player.new(12, (80, 22))
  screen = player.types("")
  expect screen.contains("(J) 2.40") and screen.contains("(K) 1.20")
}

test "a lock fills over several frames, and the next key doesn't have to wait" {
  var player = Player.new(1)
  expect player.types("x").count("2.00 m") == 1
  expect player.waits(9).contains("1.50 m")
  expect player.waits(9).count("2.00 m") == 2 and player.app.sitting().motion is none
  expect player.types("za").contains("Gate A swings open.")
}
