import ./puzzles

test "every part of every puzzle has a key of its own, in either case" {
  for setting in puzzles.settings {
    canal = Canal.new(setting.plan)
    var moves = Set<Move>()
    for key in "abcdefghijklmnopqrstuvwxyz0123456789".chars {
      move = move_for(canal, key) else continue
      expect move_for(canal, for_move(canal, move)) == move and part_for(key) is not none
      moves.add(move)
    }

    expect moves.size == canal.gate_count + canal.paddles.size + canal.boats.size
  }
}

test "a key for a part that the canal lacks makes no move" {
  canal = Canal.new(puzzles.settings[0].plan)
  expect move_for(canal, 'x') == :paddle(1) and move_for(canal, 'c') is none
  expect move_for(canal, 'j') is none and part_for('j') == "side pond" and part_for('p') is none
}
