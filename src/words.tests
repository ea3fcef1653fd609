import ./tests/fixtures { sitting_after, start_of, told }

// Types keys in a puzzle, and returns what the player is told after the last one.
fn said(number: Size, typed: Str) -> Text { told(sitting_after(number, typed)).text }

test "each refusal of a gate or a paddle is explained" {
  expect said(1, "s")
    == "Gate S won't open: the summit is 2.00 m higher than the other side. The levels have to match, and its paddle is X."
  expect said(4, "v") == "No water would run: the east lock and the east river are already level."
  expect said(11, "x")
    == "No water would run: the upper west lock is the higher side, and it's as low as it can go."
  expect said(6, "zj")
    == "No water would run: pond J is the higher side, and it's as low as it can go."
  expect said(12, "zxzxzx")
    == "That needs 480 m³, and the reservoir has only 140 m³ left. Undo with U, or restart with R."
}

test "a paddle that's refused for an odd centimetre doesn't call the levels equal" {
  lock = canal.LockPlan { rise: 30, is_full: true, ponds: 2, are_ponds_full: true }
  var position = Position.new(Canal.new(canal.Plan { west: [lock], reservoir: 0 }))
  for paddle in [0, 2, 3] { position.make_move(:paddle(paddle)) }

  expect position.make_move(:paddle(3)) fails :already_level(3)
  expect explain(:already_level(3), position)
    == "No water would run: the lock and pond K are within a centimetre of each other."
}

test "each refusal of a boat is explained" {
  expect said(2, "za1axs11") == "Barley (1) is already through and on her way."
  expect said(5, "a123")
    == "Damson (3) won't fit: she is 14 m long, and the lock has only 7 m left."
  expect said(5, "a132") == "Pip (2) won't fit: she is 7 m long, and the lock has no room left."
  expect said(3, "za1axs3")
    == "Mabel (3) can't go in: Otter (1) is in that lock, facing the other way, and they can't pass there."
  expect said(9, "a12axs12f3fcd3") == "Hazel (3) can't go on: every berth at the summit is taken."
}

test "a move says what it did, and where its water went" {
  expect said(4, "a") == "Gate A swings open." and said(4, "aa") == "Gate A is shut."
  expect said(2, "za1") == "Barley (1) moves into the lock."
  expect said(2, "za1axs1") == "Barley (1) is through, and sails on with a wave."
  expect said(2, "z") == "240 m³ runs from the reservoir into the lock."
  expect said(2, "zx") == "240 m³ runs from the lock into the river."
  expect said(8, "x") == "220 m³ runs from the upper lock into the lower lock."
  expect said(7, "k")
    == "240 m³ runs from the lock into pond K. That's more than it can hold, so 120 m³ spills to the river."
}

test "advice names the key" {
  position = start_of(6)
  expect advise(:gate(1), position) == "Press S to open the gate."
  expect advise(:boat(2), position) == "Press 3 to move Coot on."
  expect advise(:paddle(2), position) == "Press J to let water from the lock into pond J."
}

expect stars(200, 200) == "★★★" and stars(201, 200) == "★★☆"
expect stars(300, 200) == "★★☆" and stars(301, 200) == "★☆☆"

expect summary([], 12) == "Summer: 0 of 12 finished"

expect summary([Score { used: 3800, target: 200 }, Score { used: 1320, target: 1320 }], 12)
  == "Summer: 2 of 12 finished, 4 of 36 stars, 5,120 m³ against 1,520"
