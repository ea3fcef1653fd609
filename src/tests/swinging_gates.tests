// Boats and paddles that swing their own gates, as the player sees them.
import /src/view
import ./fixtures { told }
import ./player { Player }

with view

// The keys of the gates that the picture shows as open.
fn Player.open_gates(edit self) -> Text {
  screen = @types("")
  ["A", "S", "D", "F", "G"].filter(key => screen.contains("/{key}/")).join("")
}

test "the first puzzle takes three keys, and each undo takes back one, gates and all" {
  var player = Player.new(1, (80, 22))
  expect player.types("1x1").contains("★★★ All through! You used 200 m³,")
  _ = player.types("u")
  expect player.now().places == [1] and player.now().levels[1] == 200 and player.open_gates() == ""
  expect player.types("u").contains("Used 0 m³")
  expect player.now().levels[1] == 0 and player.open_gates() == "A"
  _ = player.types("u")
  expect player.now() == player.app.sitting().game.puzzle.start
  expect player.types("u").contains("There's nothing to undo.")
}

test "a boat at a gate whose levels differ gets the gate's own reason" {
  var player = Player.new(2, (80, 22))
  player.reads_all_after('1')
  expect told(player.app.sitting()).text
    == "Gate A won't open: the summit is 2.40 m higher than the other side. The levels have to match, and its paddle is Z."
  expect player.types("z1x1z2x2").contains("All through! You used 480 m³,")
}

test "a paddle shuts its own lock's gate, and leaves another lock's open" {
  var player = Player.new(4, (80, 22))
  _ = player.types("12")
  expect player.now().places == [1, 3] and player.open_gates() == "AF"
  expect player.types("x").contains("Drawn 280 m³: locks +280, rivers 0")
  expect player.open_gates() == "F"
}

test "a staircase's middle paddle shuts a gate of each lock, and one undo opens both" {
  var player = Player.new(8, (80, 22))
  _ = player.types("adx")
  expect player.open_gates() == "" and player.now().levels[1..3] == [220, 220]
  _ = player.types("u")
  expect player.open_gates() == "AD" and player.now().levels[1..3] == [0, 440]
}

test "a boat or a paddle that's refused swings no gate" {
  set_time_limit(120s)
  for (number, typed, key, reason) in [
    (1, "a", "z", "already level"),
    (11, "a", "x", "is the higher side"),
    (12, "zxzxza", "x", "That needs 480 m³"),
    (5, "12a", "3", "won't fit"),
    (3, "z1x", "3", "facing the other way"),
    (9, "12x123c", "3", "every berth"),
  ] {
    var player = Player.new(number, (80, 22))
    _ = player.types(typed)
    before = copy player.app.sitting().game
    expect player.types(key).contains(reason) and player.app.sitting().game == before
  }
}
