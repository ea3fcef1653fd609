// Where all the water from the reservoir is now, as it's shown to the player.
import ./rules { Position, gain_of }

// Locks or ponds that hold less than they began with count as negative.
pub type Account {
  pub readonly used: Int,
  pub readonly locks: Int,
  // This is none if the canal has no side ponds.
  pub readonly ponds: Int?,
  pub readonly rivers: Int,
}
  // What's shown adds up to the water used.
  claim @locks + (@ponds else 0) + @rivers == @used

pub fn Account.of(position: Position) -> Account {
  // Each figure is the one that its name says.
  claim result.used == position.canal.reservoir - position.reservoir
  claim result.locks == gain_of(position, :lock) and result.rivers == position.in_rivers
  claim (result.ponds else 0) == gain_of(position, :pond)

  Account {
    used: position.water_used(),
    locks: position.gain_in(:lock),
    ponds: if position.canal.pond_count() == 0 { none } else { position.gain_in(:pond) },
    rivers: position.in_rivers,
  }
}
