// A picture with two pixels in each terminal cell, one above the other, and labels on top.
import extra/tui { Frame, Style }

pub data Rgb { red: u8, green: u8, blue: u8 }

pub fn rgb(hex: Int) -> Rgb {
  Rgb { red: u8(hex >> 16), green: u8((hex >> 8) & 255), blue: u8(hex & 255) }
}

// How far along something is, from 0 to `whole`.
pub const whole = 1000
pub type Share = Int where 0 <= it <= whole

pub fn between(from: Int, to: Int, share: Share) -> Int { from + (to - from) * share / whole }

pub fn Rgb.toward(self, other: Rgb, share: Share) -> Rgb {
  Rgb {
    red: u8(between(@red, other.red, share)),
    green: u8(between(@green, other.green, share)),
    blue: u8(between(@blue, other.blue, share)),
  }
}

pub fn Rgb.color(self) -> tui.Color { :rgb(@red, @green, @blue) }

// What a pixel is made of, from the least solid to the most. A cell that's all one paint shows its
// texture, so the picture can still be read on a terminal with no colors.
pub table Material | texture: Str | contrast: Share {
  air              | " "          | 0
  water            | "~"          | 90
  earth            | "░"          | 60
  stone            | "▒"          | 120
  timber           | "█"          | 0
}

pub data Paint { material: Material, color: Rgb }

pub fn paint(material: Material, hex: Int) -> Paint { Paint { material, color: rgb(hex) } }

type Label { column: Int, row: Int, text: Text, color: Rgb, background: Rgb? }

pub type Canvas {
  pub readonly width: Size,
  pub readonly height: Size,
  pixels: List<Paint>,
  labels: List<Label> = [],
}

pub fn Canvas.new(columns: Size, rows: Size) -> Canvas {
  Canvas {
    width: columns,
    height: rows * 2,
    pixels: List.filled(columns * rows * 2, paint(:air, 0)),
  }
}

// Paints from `left` and `top` up to but not including `right` and `bottom`. Whatever falls outside
// the canvas is left out.
pub fn Canvas.fill(edit self, left: Int, top: Int, right: Int, bottom: Int, with_paint: Paint) {
  for y in max(top, 0)..min(bottom, @height) {
    for x in max(left, 0)..min(right, @width) { @pixels[y * @width + x] = with_paint }
  }
}

pub fn Canvas.dot(edit self, x: Int, y: Int, with_paint: Paint) {
  @fill(x, y, x + 1, y + 1, with_paint)
}

// Writes on a row of cells. With no background, the picture shows behind the text.
pub fn Canvas.write(
  edit self,
  column: Int,
  row: Int,
  text: Str,
  color: Rgb,
  background: Rgb? = none,
) {
  @labels.push(Label { column, row, text, color, background })
}

pub fn Canvas.write_centered(
  edit self,
  column: Int,
  row: Int,
  text: Str,
  color: Rgb,
  background: Rgb? = none,
) {
  @write(column - text.char_count() / 2, row, text, color, background)
}

pub fn Canvas.show(self, edit frame: Frame) {
  for row in 0..@height / 2 {
    for column in 0..@width {
      (glyph, style) = cell(@pixel(column, row * 2), @pixel(column, row * 2 + 1))
      frame.put(column, row, glyph, style)
    }
  }

  for label in @labels {
    for offset, char in label.text.char_list() {
      column = label.column + offset
      if not (0 <= column < @width and 0 <= label.row < @height / 2) { continue }
      behind = label.background else @pixel(column, label.row * 2).color
      frame.put(column, label.row, "{char}", Style {
        color: label.color.color(),
        background: behind.color(),
        bold: true,
      })
    }
  }
}

fn Canvas.pixel(self, x: Int, y: Int) -> Paint { @pixels[y * @width + x] }

// Where two paints share a cell, the more solid one is the ink.
fn cell(upper: Paint, lower: Paint) -> (Str, Style) {
  if upper == lower {
    ink = upper.color.toward(rgb(0xffffff), upper.material.contrast)
    (upper.material.texture, Style { color: ink.color(), background: upper.color.color() })
  } else if Int(upper.material) > Int(lower.material) {
    ("▀", Style { color: upper.color.color(), background: lower.color.color() })
  } else {
    ("▄", Style { color: lower.color.color(), background: upper.color.color() })
  }
}

test "a picture can be read without its colors, and is cut off at the edges" {
  var canvas = Canvas.new(6, 3), frame = Frame.new((6, 3))
  canvas.fill(-5, 1, 3, 4, paint(:water, 0x0000ff))
  canvas.fill(0, 4, 99, 99, paint(:earth, 0x804000))
  canvas.dot(3, 2, paint(:timber, 0x402000))
  canvas.write(4, 0, "abc", rgb(0))
  canvas.show(edit frame)
  expect frame.text().lines().map(line => line.trim_end()) == ["▄▄▄ ab", "~~~▀", "░░░░░░"]
}

expect rgb(0x000000).toward(rgb(0xff8040), 500) == rgb(0x7f4020)
