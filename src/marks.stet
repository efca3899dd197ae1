// The shapes that are drawn on a frame: a streamer's stripe, a flash's disc and the counter's
// label.
//
// A mark is painted a row at a time, and is handed only the samples in its area. So it can't change
// any that weren't saved first.
import ./font { Glyph }
import ./picture { Area, Channel, Plane, Shape }
import ./sheet { Color }

// A stripe's position is measured in these parts of a pixel, and an opacity in parts of the whole.
pub const parts = 256

pub type Opacity = u16 where it <= parts
pub type Position = i32 where -(1 << 25) <= it <= 1 << 25

// Stripes and discs have a black rim, so that they show on a picture of their own color.
pub type Figure = stripe(Stripe) | disc(Disc) | label(Label)
pub data Stripe { left: Position, right: Position, rim: Position }
pub data Disc { x: F32, y: F32, radius: F32, rim: F32, pixel_aspect: F32, opacity: Opacity }

// Characters on a black plate, with a cell between them and around them. `cell` is in pixels.
pub data Label { left: u16, top: u16, cell: picture.Side, glyphs: List<Glyph> }

pub data Mark { area: Area, figure: Figure, color: Color }

// These are in BT.709's video range.
table ink(color: Color) -> (u8, u8, u8) {
  :white  => (235, 128, 128)
  :red    => (88, 106, 223)
  :green  => (165, 70, 46)
  :blue   => (119, 192, 89)
  :yellow => (205, 36, 147)
}

fn level(color: Color, channel: Channel) -> u8 {
  (luma, blue, red) = ink(color)
  match channel {
    :luma => luma
    :blue => blue
    :red => red
  }
}

fn black(channel: Channel) -> u8 {
  if channel is :luma { 16 } else { 128 }
}

pub fn Stripe.mark(self, shape: Shape, top: Int, bottom: Int, color: Color) -> Mark? {
  (left, right) = (Int(@left - @rim).floor_div(parts), Int(@right + @rim).ceil_div(parts))
  Mark { area: try shape.clip(left, top, right, bottom), figure: :stripe(self), color }
}

pub fn Disc.mark(self, shape: Shape, color: Color) -> Mark? {
  down = @radius + @rim + 1.0
  across = down / @pixel_aspect
  area = try shape.clip(
    pixel(@x - across),
    pixel(@y - down),
    pixel(@x + across) + 1,
    pixel(@y + down) + 1,
  )
  Mark { area, figure: :disc(self), color }
}

fn pixel(position: F32) -> Int { position.to_int_clamped(0, 65_535) }

pub const label_rows = font.height + 2

pub fn label_columns(glyphs: Size) -> Int { glyphs * (font.width + 1) + 1 }

pub fn Label.mark(self, shape: Shape, color: Color) -> Mark? {
  (right, bottom) = (@left + label_columns(@glyphs.size) * @cell, @top + label_rows * @cell)
  Mark { area: try shape.clip(@left, @top, right, bottom), figure: :label(self), color }
}

// Paints row `y` of a plane, of which `row` is the samples from column `first` on.
pub fn Mark.paint(self, plane: Plane, first: u16, y: Int, edit row: [u8]) {
  pen = Pen { ink: level(@color, plane.channel), black: black(plane.channel) }
  match @figure {
    :stripe(stripe) => stripe.paint(pen, plane, first, edit row)
    :disc(disc) => disc.paint(pen, plane, first, y, edit row)
    :label(label) => label.paint(pen, plane, first, y, edit row)
  }
}

data Pen { ink: u8, black: u8 }

// The rim's opacity includes the ink's, which lies on top of it.
inline fn Pen.blend(self, sample: u8, ink: Opacity, rim: Opacity) -> u8 {
  require ink <= rim

  u8(
    (u16(sample) * (parts - rim) + u16(@black) * (rim - ink) + u16(@ink) * ink + parts / 2) / parts
  )
}

// A sample that an edge crosses is covered in proportion, which is what makes the motion smooth.
fn Stripe.paint(self, pen: Pen, plane: Plane, first: u16, edit row: [u8]) {
  step = parts << plane.x_shift
  for i, edit sample in row {
    from = (first + i) * step
    ink = max(min(from + step, @right) - max(from, @left), 0)
    rim = max(min(from + step, @right + @rim) - max(from, @left - @rim), 0)
    sample = pen.blend(sample, u16(ink >> plane.x_shift), u16(rim >> plane.x_shift))
  }
}

simd fn Disc.paint(self, pen: Pen, plane: Plane, first: u16, y: Int, edit row: [u8]) {
  (x_step, y_step) = (F32(1 << plane.x_shift), F32(1 << plane.y_shift))
  down = (F32(y) + 0.5) * y_step - @y
  for i, edit sample in row {
    across = ((F32(i32(first + i)) + 0.5) * x_step - @x) * @pixel_aspect
    depth = @radius - (across * across + down * down).sqrt()
    ink = @opacity_at(depth)
    sample = pen.blend(sample, ink, max(ink, @opacity_at(depth + @rim)))
  }
}

// An edge fades over one pixel. `depth` is how far inside it a sample is.
inline fn Disc.opacity_at(self, depth: F32) -> Opacity {
  u16(((depth + 0.5).clamp(0.0, 1.0) * F32(@opacity)).to_int_clamped(0, parts))
}

// A sample has the ink if any of its pixels is lit, or a thin stroke could miss its color. Those
// that aren't lit stay dark, since each has its own brightness.
fn Label.paint(self, pen: Pen, plane: Plane, first: u16, y: Int, edit row: [u8]) {
  row.fill(pen.black)
  for pixel_y in (y << plane.y_shift)..((y + 1) << plane.y_shift) {
    glyph_row = (pixel_y - @top).floor_div(@cell) - 1
    if 0 <= glyph_row < font.height { @paint_strokes(pen, plane, first, glyph_row, edit row) }
  }
}

fn Label.paint_strokes(self, pen: Pen, plane: Plane, first: u16, glyph_row: Int, edit row: [u8]) {
  for index, glyph in @glyphs {
    for column in 0..font.width {
      if not font.is_lit(glyph, column, glyph_row) { continue }
      left = @left + (label_columns(index) + column) * @cell
      from = (left >> plane.x_shift) - first
      last = ((left + @cell - 1) >> plane.x_shift) - first
      if from >= row.size { return }  // The picture is too narrow for the rest.
      row[from..min(last + 1, row.size)].fill(pen.ink)
    }
  }
}
