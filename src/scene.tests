import extra/tui { Frame }

fn start_of(setting: puzzles.Setting) -> Position { Position.new(Canal.new(setting.plan)) }

// Every picture here has a long warning on it, which mustn't hide anything either.
const warning = words.dead_end(1_000_000)

fn text_of(position: Position, columns: Size = 80, rows: Size = 17) -> Text {
  var frame = Frame.new((columns, rows))
  draw(position, columns, rows, warning: warning).show(edit frame)
  frame.text()
}

// Every key and level can be read, and each boat that's still here is both drawn and listed.
fn check_labels(position: Position, columns: Size, rows: Size) {
  text = text_of(position, columns, rows)
  canal = position.canal.value
  expect text.contains("Reservoir {position.reservoir.with_commas()} m³") and text.contains(warning)
  for gate, is_open in position.is_open {
    key = keys.for_gate(gate)
    expect text.contains(if is_open { "/{key}/" } else { "[{key}]" })
  }

  for paddle, (_, pool) in canal.paddles {
    key = keys.for_paddle(canal, paddle)
    level = words.metres(position.levels[pool])
    if paddle < canal.gate_count {
      expect text.contains("({key})") and text.contains("{level} m")
    } else {
      expect text.contains("{key} {level}")
    }
  }

  for boat in 0..canal.boats.size {
    expect text.contains(canal.boats[boat].name)
    expect text.count(boat_tag(canal, boat)) == if position.has_arrived(boat) { 1 } else { 2 }
  }
}

test "nothing that the player needs is hidden, at any step of any route" {
  set_time_limit(120s)
  for setting in puzzles.settings {
    puzzle = puzzles.Puzzle.new(setting)
    var position = copy puzzle.start
    for move in puzzle.route {
      for (columns, rows) in [(80, 17), (100, 24), (161, 41)] {
        check_labels(position, columns, rows)
      }

      position.play(move)
    }
  }
}

type Number = Size where it < 12

test "nor after any other moves" (number: Number, choices: [u8; 200]) {
  var position = start_of(puzzles.settings[number])
  typed = "asdfgzxcvbjk12345".char_list()
  for choice in choices {
    move = keys.move_for(position.canal.value, typed[choice % typed.size]) else continue
    position.play(move) catch _ { continue }
    if move is :boat(_) { check_labels(position, 80, 17) }
  }
}

// Returns how long each boat looks, which is the most cells in a row that show its livery.
fn lengths_seen(position: Position, columns: Size = 80, rows: Size = 17) -> List<Int> {
  var frame = Frame.new((columns, rows))
  draw(position, columns, rows).show(edit frame)
  lines = frame.runs()
  List.filled_by(position.places.size, boat => {
    livery = livery_of(boat).color()
    var longest = 0
    for line in lines {
      var length = 0
      for run in line {
        is_livery = run.style.color == livery or run.style.background == livery
        length = if is_livery { length + run.text.char_count() } else { 0 }
        longest = max(longest, length)
      }
    }

    longest
  })
}

test "Endeavour and Swallow look equally long as they wait, and longer than Hope" {
  [_, hope, endeavour, swallow] =
    lengths_seen(start_of(puzzles.settings[11])) else panic("there are four boats")
  expect endeavour == swallow and endeavour > hope
}
