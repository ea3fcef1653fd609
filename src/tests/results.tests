// Finishing a puzzle: its target, the board that compares the water, and watching the target met.
import /src/keys
import /src/puzzles
import /src/view
import ./fixtures { down }
import ./player { Player, Width, row_of }

with view

test "the first puzzle is played, undone and finished" {
  var player = Player.new(1)
  expect player.types("").contains("Used 0 m³   Target 200 m³")
  expect player.types("s").contains("Gate S won't open")
  expect player.types("A1AX").contains("Drawn 200 m³: locks +200, rivers 0")
  expect player.types("u").contains("Drawn 0 m³: locks 0, rivers 0")
  expect player.types("xs1")
    .contains("★★★ All through! You used 200 m³, exactly the target of 200 m³.")
  expect player.types("s").contains("Every boat is through.")
  expect player.types("\r").contains("2. Miller's Drop")
}

test "waste is compared with the target, and the list keeps the best result" {
  var player = Player.new(1)
  expect player.types("xza1axs1")
    .contains("★☆☆ All through! You used 400 m³, 200 m³ over the target")
  expect player.types("q").contains("★☆☆ 400 of 200")
  expect player.types("\rra1axs1rxza1axs1q").contains("★★★ 200 of 200")
  expect not player.session.has_quit()
  _ = player.types("q")
  expect player.session.has_quit()
}

test "every target is met by typing its route, and no text is cut short" {
  set_time_limit(120s)
  var player = Player.new(1)
  for _ in puzzles.settings {
    var screen = ""
    for key in player.route().chars {
      screen = player.types("{key}")
      expect not screen.contains("…")
    }

    expect screen.contains("exactly the target")
    _ = player.types("\r")
  }

  expect player.types("").count("★★★") == 12
  expect player.types("").contains("12 of 12 finished, 36 of 36 stars, 8,160 m³ against 8,160")
}

test "every target is met without pressing a gate's key" {
  set_time_limit(120s)
  var player = Player.new(1, (80, 22))
  for _ in puzzles.settings {
    for key in player.route().chars {
      if keys.part_for(key) != "gate" { player.reads_all_after(key) }
    }

    _ = player.types("\r")
  }

  expect player.types("").contains("12 of 12 finished, 36 of 36 stars, 8,160 m³ against 8,160")
}

test "a board compares the water with the target, and undo takes it away" {
  var player = Player.new(1)
  _ = player.types("xza1axs1")
  screen = player.waits(12)
  expect screen.contains("You used   400 m³ {"█".repeat(24)} ")
  expect screen.contains("Target     200 m³ {"█".repeat(12)} ")
  expect not player.types("u").contains("All through")
  _ = player.types("1")
  _ = player.waits(12)
  expect player.types("\r").contains("2. Miller's Drop")
  expect player.types("z").contains("Used 240 m³")
}

test "the board's two bars don't touch" {
  var player = Player.new(1, (80, 22))
  _ = player.types("a1axs1")
  lines = player.waits(12).lines()
  used = try lines.find_where(line => line.contains("You used   200 m³ █"))
  expect lines.find_where(line => line.contains("Target     200 m³ █")) == used + 2
}

type Wasted = Size where it <= 18

test "for any result, the bars have their own colors and a blank row between them" (
  wasted: Wasted,
  width: Width,
) {
  var player = Player.new(1, (width, each(22, 23, 40)))
  _ = player.types("{"xz".repeat(wasted)}a1axs1")
  _ = player.waits(12)
  frame = player.frame()

  // What's inside the board, on each row of the screen.
  insides = frame.text().lines().map(line => "{line.split_text("│").get(1) else ""}")
  [first, second] = List
      .filled_by(insides.size, row => row)
      .filter(row => insides[row].contains("█"))
    else panic("there aren't two bars")
  expect second > first + 1 and insides[first + 1].is_blank()

  colors = [first, second].map(row => {
    runs = copy frame.runs()[row]
    label = runs.find_where(run => run.text.contains(" m³")) else panic("a bar has no figure")
    runs[label..].first_where(run => run.text.contains("█"))?.style.color
  })

  expect colors[0] != colors[1]
}

test "watching the target met leaves the player's game and results alone" {
  var player = Player.new(2)
  expect player.types("zxw").contains("Used 0 m³")
  expect player.waits(16).contains("Key Z. 240 m³ runs from the reservoir")
  screen = player.waits(400)
  expect screen.contains("Used 480 m³") and screen.contains("That's how the target is met.")
  expect player.types("z").contains("locks 0, rivers +240")
  expect not player.types("q").contains("★")
}

test "a target that was only watched is still unearned after coming back" {
  var player = Player.new(1)
  _ = player.types("w")
  expect player.waits(200).contains("That's how the target is met.")
  expect not player.comes_back().contains("★")
}

test "it rains after the last puzzle alone, and Enter then goes to the list" {
  set_time_limit(120s)
  var player = Player.new(12)
  _ = player.types("3cv3b4c3v3jkz312kj4x1c4122v12b124z4")
  expect player.waits(12).contains("That night, at last, it rains.")
  expect row_of(player.types("\r"), "Last Water").starts_with("> 12")
  expect row_of(player.types(down), "Primrose").starts_with(">  1")

  _ = player.types("\r1x1")
  screen = player.waits(12)
  expect screen.contains("You used   200 m³ █") and not screen.contains("rain")
}
