// The countryside behind the canal. It browns as the summer goes on, and none of it affects play.
import ./canal { Canal }
import ./canvas { Canvas, Paint, Share, between, paint, rgb, whole }
import ./layout { Layout }
import ./puzzles

// Small pictures, with a letter for each pixel's color.
const cloud = ["  wwww   ", "wwwwwwwww"]
const sun = [" sss ", "sssss", "sssss", " sss "]
const tree = [" lll ", "lllll", " lll ", "  b  "]
const cottage = ["  rrrb ", " rrrrr ", "rrrrrrr", " wbwsw ", " wbwww "]

// `beat` counts up with time, and moves the clouds.
pub fn draw(edit picture: Canvas, canal: Canal, layout: Layout, beat: Size) {
  drought = drought_of(canal)
  draw_sky(edit picture, canal, beat)

  far_hills = seasonal(0x7fb0a0, 0xc2b08c, drought)
  grass = seasonal(0x4c9a3f, 0xd9a441, drought)
  for x in 0..picture.width {
    swell = (F64(x) / 9.0 + F64(canal.reservoir)).sin() + (F64(x) / 3.7).sin() / 3.0
    horizon = (layout.summit_y + layout.base_y) / 2 - 2 + (swell * 2.5).to_int_clamped(-4, 4)
    picture.fill(x, horizon, x + 1, picture.height, far_hills)
    picture.fill(x, hill_top(layout, x), x + 1, picture.height, grass)
  }

  for x in 3 + canal.reservoir % 7..picture.width by 11 {
    is_clear = x < layout.reservoir.left - 5 or x > layout.reservoir.right + 5
    if is_clear and x % 3 != 0 {
      stamp(edit picture, tree, x, hill_top(layout, x) + 1, drought)
    }
  }

  // The keeper lives by the river, where there's room, and far enough up the bank to clear the
  // boats.
  river = layout.basins[if canal.summit() == 0 { canal.gate_count } else { 0 }]
  if river.right - river.left >= 20 {
    x = if river.left == 0 { 5 } else { river.right - 6 }
    stamp(edit picture, cottage, x, river.floor - 9, drought)
  }
}

fn drought_of(canal: Canal) -> Share {
  Share(whole - canal.reservoir * whole / puzzles.reservoir_capacity)
}

fn seasonal(in_spring: Int, in_drought: Int, drought: Share) -> Paint {
  Paint { material: :air, color: rgb(in_spring).toward(rgb(in_drought), drought) }
}

pub fn draw_sky(edit picture: Canvas, canal: Canal, beat: Size) {
  drought = drought_of(canal)
  zenith = seasonal(0x7dbcf0, 0xa9c8dc, drought).color
  haze = seasonal(0xdff2fa, 0xffdca0, drought).color
  for y in 0..picture.height by 2 {
    color = zenith.toward(haze, Share(min(y * whole * 3 / (picture.height * 2), whole)))
    picture.fill(0, y, picture.width, y + 2, Paint { material: :air, color })
  }

  stamp(edit picture, sun, picture.width * 7 / 10, 5, drought)
  for number in 0..between(5, -1, drought) {
    x = (number * 37 + beat / (3 + number % 2)) % (picture.width + 10) - 5
    stamp(edit picture, cloud, x, 4 + number * 4 % 6, drought)
  }
}

// The hill is as high as the reservoir's rim, and falls away on both sides to the water's edge.
fn hill_top(layout: Layout, x: Int) -> Int {
  distance = max(layout.reservoir.left - 2 - x, x - layout.reservoir.right - 1)
  if distance <= 0 { return layout.reservoir_top }
  foot = layout.base_y - 7
  along = min(F64(distance) / (F64(layout.columns) * 0.4), 1.0)
  fall = along * (2.0 - along)
  between(layout.reservoir_top, foot, Share((fall * F64(whole)).to_int_clamped(0, whole)))
}

// Draws a small picture, centered on `x` and standing on `ground`.
fn stamp(edit picture: Canvas, rows: [Str], x: Int, ground: Int, drought: Share) {
  for down, row in rows {
    for across, letter in row.bytes {
      color = match letter {
        'w' => paint(:air, 0xfbfbf5)
        's' => paint(:air, 0xffd83d)
        'r' => paint(:air, 0xa8483a)
        'b' => paint(:air, 0x5a3c24)
        'l' => seasonal(0x1f6b2e, 0x7a7024, drought)
        else => continue
      }

      picture.dot(x - row.size / 2 + across, ground - rows.size + down, color)
    }
  }
}
