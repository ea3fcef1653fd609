// Draws a position as a side view of the canal, with each key beside the thing that it works.
import ./canal { Canal }
import ./canvas { Canvas, Paint, Rgb, Share, between, paint, rgb, whole }
import ./keys
import ./layout { Basin, Layout }
import ./motion { Motion }
import ./puzzles
import ./rules { Flow, Position }
import ./scenery
import ./words

pub const water = paint(:water, 0x1f62ad)
const surface = paint(:water, 0x58a6e8)
const foam = paint(:water, 0xe4f4ff)
const earth = paint(:earth, 0x54402c)
const masonry = paint(:stone, 0x6b6862)
const lock_wall = paint(:air, 0x4a403a)
const dry_mud = paint(:air, 0xa88a5c)
const shut_gate = paint(:timber, 0xb0702c)
const open_gate = paint(:air, 0x6e5238)
const hull = paint(:timber, 0x14141c)
const porthole = paint(:timber, 0xffc93d)
const white_paint = paint(:timber, 0xf4efe0)

const ink = rgb(0x14141c)
const chalk = rgb(0xffffff)
const shut_badge = rgb(0xffd75f)
const open_badge = rgb(0x87e887)
const paddle_badge = rgb(0x9fe0ff)
const alarm = rgb(0xc00000)
const liveries = [rgb(0xc62f2f), rgb(0x1c3480), rgb(0x7d3fb5), rgb(0xc25e00), rgb(0xb52a80)]

// Everything that the parts of the picture are drawn from. Levels and boats are part of the way
// from `before` to `position`.
type Stage { before: Position, position: Position, progress: Share, canal: Canal, layout: Layout }

pub fn draw(
  position: Position,
  columns: Size,
  rows: Size,
  motion: Motion? = none,
  beat: Size = 0,
  warning: Text? = none,
) -> Canvas {
  canal = position.canal.value
  stage = Stage {
    before: motion?.before else position,
    position,
    progress: motion?.progress() else whole,
    canal,
    layout: Layout.new(canal, columns, rows),
  }

  var picture = Canvas.new(columns, rows)
  scenery.draw(edit picture, canal, stage.layout, beat)
  stage.draw_reservoir(edit picture)
  for pool in 0..=canal.gate_count { stage.draw_reach(edit picture, pool) }
  for paddle in canal.gate_count..canal.paddles.size { stage.draw_pond(edit picture, paddle) }
  for gate in 0..canal.gate_count {
    stage.draw_gate(edit picture, gate)
    stage.label_gate(edit picture, gate)
  }

  if motion is some(moving) and moving.flow is some(flow) {
    stage.draw_flow(edit picture, flow, moving.frame)
  }

  stage.draw_boats(edit picture)
  stage.list_boats(edit picture)
  if warning is some(text) {
    picture.write_centered(columns / 2, 0, " {text} ", chalk, alarm)
  }

  picture
}

// Draws just the locks and their water, where there's no room for the whole picture.
pub fn sketch(position: Position, columns: Size, rows: Size, beat: Size) -> Canvas {
  canal = position.canal.value
  stage = Stage {
    before: position,
    position,
    progress: whole,
    canal,
    layout: Layout.for_sketch(canal, columns, rows),
  }

  var picture = Canvas.new(columns, rows)
  scenery.draw_sky(edit picture, canal, beat)
  for pool in 0..=canal.gate_count { stage.draw_reach(edit picture, pool) }
  for gate in 0..canal.gate_count { stage.draw_gate(edit picture, gate) }
  label = reservoir_label(position.reservoir)
  picture.write_centered(stage.layout.basins[canal.summit()].middle(), 0, label, ink)
  picture
}

fn Stage.level(self, pool: Size) -> Int {
  between(@before.levels[pool], @position.levels[pool], @progress)
}

fn Stage.surface_y(self, pool: Size) -> Int { @layout.y_of(@level(pool)) }
fn Stage.brim_y(self, pool: Size) -> Int { @layout.y_of(@canal.pools[pool].high) }

fn Stage.fill_with_water(self, edit picture: Canvas, basin: Basin, top: Int) {
  if top >= basin.floor { return }
  picture.fill(basin.left, top, basin.right, basin.floor, water)
  picture.fill(basin.left, top, basin.right, top + 1, surface)
}

// The reservoir is a bowl on the hilltop, behind the summit. It's filled by volume, so its sides
// show more mud as it goes down.
fn Stage.draw_reservoir(self, edit picture: Canvas) {
  bowl = @layout.reservoir
  depth = bowl.floor - @layout.reservoir_top
  rows = List.filled_by(depth, up => {
    inset = (depth - 1 - up) * (bowl.right - bowl.left) / (depth * 4)
    Basin { left: bowl.left + inset, right: bowl.right - inset, floor: bowl.floor - up }
  })

  area = rows.sum(row => row.right - row.left)
  held = between(@before.reservoir, @position.reservoir, @progress)
  var wet = (area * held).ceil_div(puzzles.reservoir_capacity)
  for row in rows {
    y = row.floor - 1
    picture.fill(row.left - 2, y, row.right + 2, y + 2, earth)
  }

  for row in rows {
    // A row that's partly full is partly blue.
    width = min(wet, row.right - row.left)
    color = dry_mud.color.toward(water.color, Share(width * whole / (row.right - row.left)))
    picture.fill(row.left, row.floor - 1, row.right, row.floor, Paint {
      material: if width > 0 { :water } else { :air },
      color,
    })

    wet -= width
  }

  // The top row is kept clear for a warning.
  label = reservoir_label(held)
  picture.write_centered(bowl.middle(), max(@layout.reservoir_top / 2 - 1, 1), label, ink)
}

fn reservoir_label(held: Int) -> Text { "Reservoir {words.volume(held)}" }

// Draws a river, a lock or the summit, and the ground under it.
fn Stage.draw_reach(self, edit picture: Canvas, pool: Size) {
  basin = @layout.basins[pool]
  kind = @canal.pools[pool].kind
  if kind is :lock {
    picture.fill(basin.left, @brim_y(pool) - 1, basin.right, basin.floor, lock_wall)
  }

  picture.fill(basin.left, basin.floor, basin.right, picture.height, earth)
  if kind is not :river {
    picture.fill(basin.left, basin.floor, basin.right, basin.floor + 2, masonry)
  }

  @fill_with_water(edit picture, basin, @surface_y(pool))

  berths = if kind is :summit and @canal.berths is some(count) { ", {count} berths" } else { "" }
  picture.write_centered(
    basin.middle(),
    basin.floor / 2,
    "{words.metres(@level(pool))} m{berths}",
    chalk,
  )
}

fn Stage.draw_pond(self, edit picture: Canvas, paddle: Size) {
  (lock, pond) = @canal.paddles[paddle]
  basin = @layout.basins[pond]
  label_row = basin.floor.ceil_div(2)

  // The culvert runs from the pond's floor to the lock's wall.
  wall = @layout.basins[lock]
  (from, to) = if wall.right < basin.left {
    (wall.right, basin.left)
  } else {
    (basin.right, wall.left)
  }

  picture.fill(basin.left - 1, @brim_y(pond), basin.right + 1, label_row * 2 + 2, masonry)
  picture.fill(from, basin.floor - 1, to, basin.floor, lock_wall)
  picture.fill(basin.left, @brim_y(pond), basin.right, basin.floor, lock_wall)
  @fill_with_water(edit picture, basin, @surface_y(pond))

  left = basin.middle() - 4
  picture.write(left, label_row, "({keys.for_paddle(@canal, paddle)})", ink, paddle_badge)
  picture.write(left + 3, label_row, " {words.metres(@level(pond))}", chalk)
}

fn Stage.gate_top(self, gate: Size) -> Int { min(@brim_y(gate), @brim_y(gate + 1)) - 2 }

// A gate stands on the floor of the higher pool.
fn Stage.draw_gate(self, edit picture: Canvas, gate: Size) {
  (west, east) = (@layout.basins[gate], @layout.basins[gate + 1])
  (left, right) = (west.right, east.left)
  (sill, foot) = (min(west.floor, east.floor), max(west.floor, east.floor))
  top = @gate_top(gate)
  picture.fill(left, sill, right, foot + 2, masonry)
  picture.fill(left, foot + 2, right, picture.height, earth)

  if @position.is_open[gate] {
    // An open gate lies flat against the far wall, on its uphill side.
    leaf = if gate < @canal.summit() { left } else { right - 3 }
    picture.fill(leaf, top, leaf + 3, @surface_y(gate), open_gate)
    @fill_with_water(edit picture, Basin { left, right, floor: sill }, @surface_y(gate))
  } else {
    picture.fill(left, top, right, sill, shut_gate)
    picture.fill(left - 1, top, right + 1, top + 1, white_paint)
  }
}

// A gate's key is above it, and its paddle's is at the foot of the wall below it.
fn Stage.label_gate(self, edit picture: Canvas, gate: Size) {
  (west, east) = (@layout.basins[gate], @layout.basins[gate + 1])
  (column, row) = (west.right - 1, @gate_top(gate) / 2 - 1)
  key = keys.for_gate(gate)
  if @position.is_open[gate] {
    picture.write(column, row, "/{key}/", ink, open_badge)
  } else {
    picture.write(column, row, "[{key}]", ink, shut_badge)
  }

  foot = max(west.floor, east.floor)
  picture.write(column, foot / 2, "({keys.for_paddle(@canal, gate)})", ink, paddle_badge)
}

// Water boils up where it enters the lower pool, and pours down the feeder if the reservoir gives
// it.
fn Stage.draw_flow(self, edit picture: Canvas, flow: Flow, frame: Size) {
  (source, basin) = (@layout.basins[flow.from], @layout.basins[flow.to])
  inlet = if source.middle() < basin.middle() { basin.left } else { basin.right - 5 }
  for y in @surface_y(flow.to)..basin.floor {
    for x in inlet..inlet + 5 {
      if (x * 3 + y * 5 + frame * 2) % 7 == 0 { picture.dot(x, y, foam) }
    }
  }

  if @canal.pools[flow.from].kind is :summit {
    x = @layout.reservoir.middle()
    for y in @layout.reservoir.floor..@layout.summit_y {
      picture.fill(
        x - 1,
        y,
        x + 1,
        y + 1,
        if (y - frame).floor_mod(3) == 0 { foam } else { surface },
      )
    }
  }
}

fn Stage.draw_boats(self, edit picture: Canvas) {
  (from, to) = (@layout.moorings(@before), @layout.moorings(@position))
  for boat, place in @position.places {
    @draw_boat(edit picture, boat, between(from[boat], to[boat], @progress), @surface_y(place))
  }
}

fn Stage.draw_boat(self, edit picture: Canvas, boat: Size, left: Int, waterline: Int) {
  width = @layout.boat_width(@canal, boat)
  is_eastbound = @canal.boats[boat].heading is :east
  livery = Paint { material: :timber, color: livery_of(boat) }
  height = @layout.boat_height()
  foredeck = 1 + width / 8
  (cabin_left, cabin_right) = if is_eastbound {
    (left, left + width - foredeck)
  } else {
    (left + foredeck, left + width)
  }

  // The bow overhangs the water, so that the hulls in a queue don't run together.
  keel_left = if is_eastbound { left } else { left + 1 }
  picture.fill(keel_left, waterline, keel_left + width - 1, waterline + 1, hull)
  picture.dot(if is_eastbound { left + width - 1 } else { left }, waterline - 1, hull)
  picture.fill(cabin_left, waterline - height, cabin_right, waterline, livery)
  picture.fill(cabin_left, waterline - height - 1, cabin_right, waterline - height, white_paint)

  row = (waterline - height / 2 - 1) / 2
  for x in cabin_left + 3..cabin_right - 1 by 2 {
    picture.dot(x, waterline - height / 2 - 1, porthole)
  }

  picture.write(cabin_left, row, boat_tag(@canal, boat), chalk, livery.color)
}

fn livery_of(boat: Size) -> Rgb { liveries[boat % liveries.size] }

fn boat_tag(canal: Canal, boat: Size) -> Text {
  key = keys.for_boat(boat)
  if canal.boats[boat].heading is :east { "{key}>" } else { "<{key}" }
}

// The boats' names and lengths are listed in the sky over a river.
fn Stage.list_boats(self, edit picture: Canvas) {
  summit = @canal.summit()
  width = 19
  var next_row = [0, 0]
  for number, boat in @canal.boats {
    is_on_left = summit == @canal.gate_count or (summit != 0 and boat.heading is :east)
    (side, column) = if is_on_left { (0, 1) } else { (1, picture.width - width) }
    state = if @position.has_arrived(number) { "gone" } else { words.boat_length(boat.length) }
    picture.write(column, next_row[side], boat_tag(@canal, number), chalk, livery_of(number))
    picture.write(column + 3, next_row[side], "{boat.name.pad_end(10)}{state.pad_start(4)}", ink)
    next_row[side] += 1
  }
}
