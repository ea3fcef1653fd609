// The list of puzzles, with its preview, its marks and its summary.
import extra/term_ui as ui
import /src/app { App }
import /src/canal { Canal }
import /src/layout
import /src/puzzles
import /src/scene
import /src/view
import /src/words
import ./fixtures { down }
import ./player { Player, Width, row_of }

with view

test "the list shows the selected canal, and its reservoir" {
  var player = Player.new(1, (80, 22))
  expect player.types("q").contains("Reservoir 3,900 m³")
  expect player.types("\x1b[A").contains("Reservoir 1,100 m³")
}

test "the list shows the locks and the water of the first canal in a small window" {
  var player = Player.new(1, (80, each(22, 24)))
  (preview, _) = player.types("q").cut_text("Your best")
  expect preview.count("0.00 m") == 2 and preview.count("2.00 m") == 1
}

test "at any size the list shows each gate, and each pool's water above its level" (width: Width) {
  set_time_limit(120s)
  var player = Player { app: App.new(), session: ui.Session.new((width, each(22..=34))) }
  for setting in puzzles.settings {
    (preview, _) = player.types("").cut_text("Your best")
    runs = player.frame().runs()
    canal = Canal.new(setting.plan)
    rows = preview.lines().map(line => line.pad_end(width).char_list())
    basins = layout.Layout.new(canal, width, layout.min_rows).basins
    for pool in 0..=canal.gate_count {
      basin = basins[pool]
      level = "{words.metres(canal.pools[pool].start)} m"
      bed = try rows.find_last_where(
        row => text_between(row, basin.left, basin.right).contains(level)
      )
      styles = runs[bed - 1].flat_map(run => List.filled(run.text.char_count(), run.style))
      above = styles[basin.middle()]
      expect [above.color, above.background].has(scene.water.color.color())
      if pool < canal.gate_count { expect rows.any(row => row[basin.right] == '█') }
    }

    _ = player.types(down)
  }
}

fn text_between(row: [Char], left: Int, right: Int) -> Text {
  row[left..right].map(char => "{char}").join("")
}

test "a puzzle is in hand while it's neither finished nor at its start" {
  var player = Player.new(1, (80, 22))
  for (typed, is_in_hand) in [
    ("a", true),
    ("a", false),
    ("a1axs1", false),
    ("u", true),
    ("r", false),
  ] {
    expect row_of(player.types("{typed}q"), "Primrose").contains("in hand") == is_in_hand
    _ = player.types("\r")
  }
}

test "the list sums up the best results, and the longest fits beside its mark" {
  var player = Player.new(1, (80, 22))
  expect player.types("q").contains("Summer: 0 of 12 finished")
  screen = player.types("\r{"xz".repeat(18)}a1axs1uq")
  expect row_of(screen, "Primrose").ends_with("★☆☆ 3800 of 200  in hand")
  expect screen.contains("Summer: 1 of 12 finished, 1 of 36 stars, 3,800 m³ against 200")
  expect puzzles.settings.all(setting => screen.contains(setting.name)) and not screen.contains("…")
}
