import extra/tui { Frame }
import ./canal { Plan }
import ./tests/fixtures { AnyPuzzle, start_of }

// Every picture here has a long warning on it, which mustn't hide anything either.
const warning = words.dead_end(1_000_000)

fn text_of(position: Position, columns: Size = 80, rows: Size = 17) -> Text {
  var frame = Frame.new((columns, rows))
  draw(position, columns, rows, warning: warning).show(edit frame)
  frame.text()
}

// Every key and level can be read, and each boat that's still here is both drawn and listed.
fn check_labels(position: Position, columns: Size, rows: Size) {
  text = text_of(position, columns, rows)
  canal = position.canal.value
  expect text.contains("Reservoir {position.reservoir.with_commas()} m³") and text.contains(warning)
  for gate, is_open in position.is_open {
    key = keys.for_gate(gate)
    expect text.contains(if is_open { "/{key}/" } else { "[{key}]" })
  }

  for paddle, (_, pool) in canal.paddles {
    key = keys.for_paddle(canal, paddle)
    level = words.metres(position.levels[pool])
    expect text.contains("({key})")
    expect text.contains(if paddle < canal.gate_count { "{level} m" } else { "({key}) {level}" })
  }

  for boat in 0..canal.boats.size {
    expect text.contains(canal.boats[boat].name)
    expect text.count(boat_tag(canal, boat)) == if position.has_arrived(boat) { 1 } else { 2 }
  }
}

test "nothing that the player needs is hidden, at any step of any route" {
  set_time_limit(120s)
  for setting in puzzles.settings {
    puzzle = puzzles.Puzzle.new(setting)
    var position = copy puzzle.start
    for move in puzzle.route {
      for (columns, rows) in [(80, 17), (100, 24), (161, 41)] {
        check_labels(position, columns, rows)
      }

      position.make_move(move)
    }
  }
}

test "nor after any other moves" (number: AnyPuzzle, choices: [u8; 200]) {
  var position = start_of(number)
  typed = "asdfgzxcvbjk12345".char_list()
  for choice in choices {
    move = keys.move_for(position.canal.value, typed[choice % typed.size]) else continue
    position.make_move(move) catch _ { continue }
    if move is :boat(_) { check_labels(position, 80, 17) }
  }
}

// Returns how long each boat looks, which is the most cells in a row that show its livery.
fn lengths_seen(position: Position, columns: Size = 80, rows: Size = 17) -> List<Int> {
  var frame = Frame.new((columns, rows))
  draw(position, columns, rows).show(edit frame)
  lines = frame.runs()
  List.filled_by(position.places.size, boat => {
    livery = livery_of(boat).color()
    var longest = 0
    for line in lines {
      var length = 0
      for run in line {
        is_livery = run.style.color == livery or run.style.background == livery
        length = if is_livery { length + run.text.char_count() } else { 0 }
        longest = max(longest, length)
      }
    }

    longest
  })
}

test "Endeavour and Swallow look equally long as they wait, and longer than Hope" {
  [_, hope, endeavour, swallow] = lengths_seen(start_of(12)) else panic("there are four boats")
  expect endeavour == swallow and endeavour > hope
}

// A longer boat looks longer than a shorter one, and two of a kind look the same.
fn check_lengths(position: Position, columns: Size, rows: Size) {
  boats = position.canal.boats
  seen = lengths_seen(position, columns, rows)
  in_sight = List.filled_by(boats.size, boat => boat).filter(boat => not position.has_arrived(boat))
  for a in in_sight {
    for b in in_sight {
      if boats[a].length > boats[b].length { expect seen[a] > seen[b] }
      if (boats[a].length, boats[a].heading) == (boats[b].length, boats[b].heading) {
        expect seen[a] == seen[b]
      }
    }
  }
}

// Each boat's hull is where its own pool's surface would be, with that pool's water under all of
// it.
fn check_afloat(position: Position, columns: Size, rows: Size) {
  var frame = Frame.new((columns, rows))
  draw(position, columns, rows).show(edit frame)
  canal = position.canal.value
  places = Layout.new(canal, columns, rows)
  lines = frame.text().lines().map(line => "{line}")
  styles =
    frame.runs().map(row => row.flat_map(run => List.filled(run.text.char_count(), run.style)))
  for boat, left in places.moorings(position) {
    if position.has_arrived(boat) { continue }
    (basin, right) = (places.basins[position.places[boat]], left + places.boat_width(canal, boat))
    expect basin.left <= left and right <= basin.right

    waterline = places.y_of(position.levels[position.places[boat]])
    tag_row = lines.find_last_where(line => line.contains(boat_tag(canal, boat)))
    expect tag_row == (waterline - places.boat_height() / 2 - 1) / 2
    for x in left + 1..right - 1 {
      expect colors_at(styles, x, waterline).has(hull.color.color())
    }

    for x in left..right {
      expect colors_at(styles, x, waterline + 1).has(water.color.color())
    }
  }
}

// The two colors of the cell that holds this pixel.
fn colors_at(styles: [List<tui.Style>], x: Int, y: Int) -> List<tui.Color> {
  [styles[y / 2][x].color, styles[y / 2][x].background]
}

test "the boats of puzzles 7 and 10 wait afloat, and all four of puzzle 5 float in the summit" {
  check_afloat(start_of(7), 80, 17)
  check_afloat(start_of(10), 80, 17)

  var position = start_of(5)
  for key in "a13axs13sza24axs24".chars {
    position.make_move(try keys.move_for(position.canal.value, key))
  }

  expect position.places.all(place => place == position.canal.summit())
  check_afloat(position, 80, 17)
}

// Returns a position for each group of boats that can be in each pool, given enough water.
fn every_queue(setting: puzzles.Setting) -> List<Position> {
  plan = Plan { ..setting.plan, reservoir: puzzles.reservoir_capacity }
  var todo = Deque<Position>(), seen = Set<(List<Int>, List<Bool>, List<Size>)>()
  var queues = Set<(Size, List<Bool>)>(), found = List<Position>()
  todo.push_back(Position.new(Canal.new(plan)))
  moves = "asdfgzxcvb12345".char_list().filter_map(key => keys.move_for(todo[0].canal.value, key))
  while todo.pop_front() is some(position) {
    known = queues.size
    for pool in position.places {
      queues.add((pool, position.places.map(place => place == pool)))
    }

    if queues.size > known { found.push(position) }
    for move in moves {
      next = position.after_move(move) else continue
      if seen.add((next.levels, next.is_open, next.places)) { todo.push_back(next) }
    }
  }

  found
}

test "in every queue that can form, each boat is afloat and shows its number and its length" {
  set_time_limit(120s)
  for position in every_queue(puzzles.settings[each(0..puzzles.settings.size)]) {
    for (columns, rows) in [(80, 17), (99, 19), (121, 30)] {
      check_labels(position, columns, rows)
      check_lengths(position, columns, rows)
      check_afloat(position, columns, rows)
    }
  }
}

type Columns = Size where 80 <= it <= 250
type Rows = Size where 17 <= it <= 60

test "and so do the boats that wait at the start, at any size" (
  number: AnyPuzzle,
  columns: Columns,
  rows: Rows,
) {
  check_labels(start_of(number), columns, rows)
  check_lengths(start_of(number), columns, rows)
  check_afloat(start_of(number), columns, rows)
}
