// Which key works which part of a canal. Gates run along the home row from west to east, and each
// one's paddle is the key below it, as on the screen.
import ./canal { Canal }
import ./rules { Move }

const gate_keys = "ASDFG"
const paddle_keys = "ZXCVB"
const pond_keys = "JKL"
const boat_keys = "123456789"

pub fn for_gate(gate: Size) -> Char { Char(gate_keys[gate]) }
pub fn for_boat(boat: Size) -> Char { Char(boat_keys[boat]) }

pub fn for_paddle(canal: Canal, paddle: Size) -> Char {
  Char(
    if paddle < canal.gate_count {
      paddle_keys[paddle]
    } else {
      pond_keys[paddle - canal.gate_count]
    }
  )
}

pub fn for_move(canal: Canal, move: Move) -> Char {
  match move {
    :gate(gate) => for_gate(gate)
    :paddle(paddle) => for_paddle(canal, paddle)
    :boat(boat) => for_boat(boat)
  }
}

// Returns the move that a key makes on this canal, in either case of the letter.
pub fn move_for(canal: Canal, key: Char) -> Move? {
  moves = List.filled_by(canal.gate_count, gate => Move.gate(gate))
    + List.filled_by(canal.paddles.size, paddle => Move.paddle(paddle))
    + List.filled_by(canal.boats.size, boat => Move.boat(boat))
  moves.first_where(move => for_move(canal, move).lower_ascii() == key.lower_ascii())
}

// Returns what a key would work on a canal that had one, such as "side pond".
pub fn part_for(key: Char) -> Str? {
  for (keys, part) in [
    (gate_keys, "gate"),
    (paddle_keys, "paddle"),
    (pond_keys, "side pond"),
    (boat_keys, "boat"),
  ] {
    if keys.chars.any(each => each.lower_ascii() == key.lower_ascii()) { return part }
  }

  none
}
