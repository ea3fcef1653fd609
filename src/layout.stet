// Where each part of a canal goes in a picture of a given size. An x is a column, and a y is a
// pixel, of which there are two to a row.
import ./canal { Canal, lock_length }
import ./rules { Position }

// The smallest picture in which every puzzle has room.
pub const min_columns = 80
pub const min_rows = 17
pub const min_sketch_rows = 6

// The inside of a pool. `floor` is the first pixel of the masonry under it.
pub data Basin { left: Int, right: Int, floor: Int }

pub fn Basin.middle(self) -> Int { (@left + @right) / 2 }

pub data Layout {
  columns: Int,
  // One for each of the canal's pools.
  basins: List<Basin> = [],
  reservoir: Basin = Basin { left: 0, right: 0, floor: 0 },
  reservoir_top: Int = 0,
  gate_width: Int,
  // The columns that a boat takes for each unit of its length.
  boat_scale: Int,
  summit_level: Int,
  summit_y: Int,
  // The y of level 0.
  base_y: Int,
}

pub fn Layout.new(canal: Canal, columns: Int, rows: Int) -> Layout {
  require columns >= min_columns and rows >= min_rows

  spare_rows = rows - min_rows
  base_row = rows - 3 - spare_rows / 6

  // A higher hill is drawn higher, but not in proportion, so that a low one still fills the screen.
  rise_rows = (8 + spare_rows / 2) * min(canal.pools[canal.summit()].high + 320, 800) / 800
  var layout = Layout.of_reaches(
    canal,
    columns,
    summit_y: (base_row - rise_rows) * 2,
    base_y: base_row * 2,
    summit_depth: if spare_rows >= 8 { 4 } else { 2 },
  )

  layout.add_ponds(canal)
  layout.add_reservoir(canal, depth: 6 + spare_rows / 8 * 2)
  layout
}

// Lays out only the rivers, the locks and the summit, which fit in far fewer rows.
pub fn Layout.for_sketch(canal: Canal, columns: Int, rows: Int) -> Layout {
  require columns >= min_columns and rows >= min_sketch_rows

  sky_rows = (rows - min_sketch_rows).ceil_div(3)
  Layout.of_reaches(
    canal,
    columns,
    summit_y: 3 + sky_rows * 2,
    base_y: rows * 2 - 5,
    summit_depth: 3,
  )
}

fn Layout.of_reaches(
  canal: Canal,
  columns: Int,
  summit_y: Int,
  base_y: Int,
  summit_depth: Int,
) -> Layout {
  gate_width = if columns >= 120 { 2 } else { 1 }
  largest_scale = (columns - canal.gate_count * gate_width) / longest_queues(canal).sum()
  var layout = Layout {
    columns,
    gate_width,
    boat_scale: min(min(columns / (canal.gate_count * 4 + 4), columns / 16), largest_scale),
    summit_level: canal.pools[canal.summit()].high,
    summit_y,
    base_y,
  }

  layout.add_reaches(canal, summit_depth)
  layout
}

pub fn Layout.y_of(self, level: Int) -> Int {
  @base_y - ((@base_y - @summit_y) * level + @summit_level / 2) / @summit_level
}

// The total length of the boats that can wait in each river, lock or summit at once. A pool is
// never drawn shorter than a lock, so that its level can be written under it.
fn longest_queues(canal: Canal) -> List<Int> {
  List.filled_by(canal.gate_count + 1, pool => {
    visitors = canal.boats.filter(boat => canal.destination(boat.heading) != pool)
    lengths = visitors.map(boat => Int(boat.length)).sorted()
    match canal.pools[pool].kind {
      :lock => lock_length
      :summit => max(lengths.last_items(canal.berths else lengths.size).sum(), lock_length)
      :river | :pond => max(lengths.sum(), lock_length)
    }
  })
}

// Each pool has room for its longest queue, in one line. If there are columns to spare, each lock
// gets two, and the rest bring the rivers and the summit as near as they can to 3 to 4.
fn Layout.reach_widths(self, canal: Canal) -> List<Int> {
  var widths = longest_queues(canal).map(length => length * @boat_scale)
  room = @columns - canal.gate_count * @gate_width
  pools = List.filled_by(widths.size, pool => pool)
  locks = pools.filter(pool => canal.pools[pool].kind is :lock)
  margin = min((room - widths.sum()) / locks.size, 2)
  for lock in locks { widths[lock] += margin }

  others = pools.filter(pool => not locks.has(pool))
  while widths.sum() < room {
    tightest = others.min_by(pool => widths[pool] * if pool == canal.summit() { 3 } else { 4 })
      else panic("every canal has a summit")
    widths[tightest] += 1
  }

  widths
}

fn Layout.add_reaches(edit self, canal: Canal, summit_depth: Int) {
  var left = 0
  for at, width in @reach_widths(canal) {
    pool = canal.pools[at]
    depth = if pool.kind is :summit { summit_depth } else { 3 }
    @basins.push(Basin { left, right: left + width, floor: (@y_of(pool.low) + depth).round_up(2) })
    left += width + @gate_width
  }
}

// Side ponds are cut into the hill under the summit, at their true height, the highest nearest to
// its lock.
fn Layout.add_ponds(edit self, canal: Canal) {
  summit = copy @basins[canal.summit()]
  width = max((summit.right - summit.left) / 3 - 1, 6)
  var earlier = List<Size>()
  for (lock, pond) in canal.paddles[canal.gate_count..] {
    inset = 2 + earlier.count(other => other == lock) * (width + 1)
    left = if lock < canal.summit() { summit.left + inset } else { summit.right - inset - width }
    @basins.push(Basin { left, right: left + width, floor: @y_of(canal.pools[pond].low) })
    earlier.push(lock)
  }
}

// The reservoir is above the summit, clear of the boats there.
fn Layout.add_reservoir(edit self, canal: Canal, depth: Int) {
  summit = copy @basins[canal.summit()]
  half_width = min((summit.right - summit.left) / 2, @columns / 6)
  floor = @summit_y - @boat_height() - 2
  @reservoir = Basin {
    left: summit.middle() - half_width,
    right: summit.middle() + half_width,
    floor,
  }

  @reservoir_top = floor - depth
}

// The height of a cabin.
pub fn Layout.boat_height(self) -> Int {
  if @boat_scale >= 7 and @summit_y >= 20 { 4 } else { 2 }
}

pub fn Layout.boat_width(self, canal: Canal, boat: Size) -> Int {
  canal.boats[boat].length * @boat_scale
}

// Returns each boat's left edge. A boat that's through is off the edge of the picture.
pub fn Layout.moorings(self, position: Position) -> List<Int> {
  canal = position.canal.value
  var moorings = List.filled_by(canal.boats.size, boat => if canal.boats[boat].heading is :east {
    @columns + 1
  } else {
    -1 - @boat_width(canal, boat)
  })

  for pool in 0..=canal.gate_count {
    var waiting = List<Size>()
    for boat, place in position.places {
      if place == pool and not position.has_arrived(boat) { waiting.push(boat) }
    }

    // Boats queue for the gate ahead of them, with the lowest number in front.
    boats = waiting.sorted_by(boat => if canal.boats[boat].heading is :west {
      (0, Int(boat))
    } else {
      (1, -boat)
    })

    westbound = boats.count(boat => canal.boats[boat].heading is :west)
    for at, left in moor(@basins[pool], boats.map(boat => @boat_width(canal, boat)), westbound) {
      moorings[boats[at]] = left
    }
  }

  moorings
}

// Places a line of boats from west to east, of which the first few wait at the basin's west end.
fn moor(basin: Basin, widths: [Int], at_west_end: Size) -> List<Int> {
  slack = basin.right - basin.left - widths.sum()
  margin = min(slack / 2, 1)
  List.filled_by(widths.size, at => {
    basin.left + widths[..at].sum() + if at < at_west_end { margin } else { slack - margin }
  })
}
