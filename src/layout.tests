import ./puzzles

type Columns = Int where min_columns <= it <= 400
type Rows = Int where min_rows <= it <= 120

fn check_room(columns: Int, rows: Int) {
  for setting in puzzles.settings {
    canal = Canal.new(setting.plan)
    layout = Layout.new(canal, columns, rows)
    summit = layout.basins[canal.summit()]
    expect layout.basins[0].left == 0 and layout.basins[canal.gate_count].right == columns
    expect layout.reservoir_top >= 2 and layout.reservoir.floor < layout.summit_y

    for at, pool in canal.pools {
      basin = layout.basins[at]
      expect layout.y_of(pool.low) <= basin.floor < rows * 2
      if pool.kind is :pond {
        expect summit.left < basin.left and basin.right < summit.right
        expect summit.floor < layout.y_of(pool.high) < basin.floor
      } else {
        expect basin.right - basin.left >= lock_length * layout.boat_scale
      }
    }

    for boat, left in layout.moorings(Position.new(canal)) {
      basin = layout.basins[canal.origin(canal.boats[boat].heading)]
      expect basin.left <= left and left + layout.boat_width(canal, boat) <= basin.right
    }
  }
}

test "every puzzle has room in the smallest picture" { check_room(min_columns, min_rows) }

test "every puzzle has room at any size" (columns: Columns, rows: Rows) {
  check_room(columns, rows)
}

test "boats lie in one line, each at the end that it's heading for" {
  basin = Basin { left: 10, right: 30, floor: 0 }
  expect moor(basin, [4, 8], 1) == [11, 21]

  canal = Canal.new(puzzles.settings[11].plan)
  expect Layout.new(canal, 80, 17).moorings(Position.new(canal)) == [3, 0, 62, 71]
}
