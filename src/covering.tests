import random
import ./font
import ./marks { Disc, Label, Opacity, Stripe }
import ./picture { Sampling }
import ./sheet { Color }

type Small = Int where 1 <= it <= 24
type Near = Int where -2000 <= it <= 7000  // In parts of a pixel, on the picture or just off it.

type Drawn =
  | stripe(left: Near, width: Small, top: Small, height: Small)
  | disc(x: Near, y: Near, radius: Small, opacity: Opacity)
  | label(left: Small, top: Small, cell: Small, number: u8)

fn Drawn.mark(self, shape: Shape, color: Color) -> Mark? {
  match self {
    :stripe(left, width, top, height) => {
      stripe = Stripe { left: i32(left), right: i32(left + 100 * width), rim: 256 }
      stripe.mark(shape, top - 1, top + height, color)
    }
    :disc(x, y, radius, opacity) => {
      disc = Disc {
        x: F32(x) / 256.0,
        y: F32(y) / 256.0,
        radius: F32(radius) / 3.0,
        rim: 1.0,
        pixel_aspect: 1.2,
        opacity,
      }

      disc.mark(shape, color)
    }
    :label(left, top, cell, number) => {
      label = Label { left: u16(left - 1), top: u16(top - 1), cell, glyphs: font.digits(number) }
      label.mark(shape, color)
    }
  }
}

fn noise(shape: Shape) -> Frame {
  var rng = random.new(7)
  Frame {
    line: copy "FRAME\n".bytes,
    samples: List.filled_by(shape.frame_size(), _ => u8(rng.below(256))),
  }
}

test "any pile of marks comes off again" (
  width: Small,
  height: Small,
  sampling: Sampling,
  pile: List<(Drawn, Color)>,
) {
  shape = Shape { width, height, sampling }
  original = noise(shape)
  var frame = copy original
  record = cover(
    edit frame,
    shape,
    pile.first_items(6).filter_map(((drawn, color)) => drawn.mark(shape, color)),
  )
  uncover(edit frame, shape, record)
  expect frame == original
}

const small_shape = Shape { width: 9, height: 5, sampling: :yuv420 }

fn covered_noise() -> (Frame, List<u8>) {
  var frame = noise(small_shape)
  stripes = [Drawn.stripe(300, 4, 1, 4), Drawn.stripe(700, 4, 2, 1)].filter_map(
    stripe => stripe.mark(small_shape, :red)
  )
  record = cover(edit frame, small_shape, stripes)
  (frame, record)
}

// A bit may not matter, if it's padding or it's under a mark.
fn expect_original_or_refusal(take frame: Frame, record: [u8]) {
  var restored = frame
  uncover(edit restored, small_shape, record) catch _ { return }
  expect restored == noise(small_shape)
}

test "no flipped bit gives a wrong frame" {
  (frame, record) = covered_noise()
  expect frame != noise(small_shape)
  for bit in 0..8 * record.size {
    var damaged = copy record
    damaged[bit / 8] ^= u8(1) << (bit % 8)
    expect_original_or_refusal(frame, damaged)
  }

  for at in 0..frame.samples.size {
    var damaged = frame
    damaged.samples[at] ^= 1
    expect_original_or_refusal(damaged, record)
  }
}

test "a record that's cut short is refused" {
  (frame, record) = covered_noise()
  for size in 0..record.size {
    var restored = copy frame
    expect uncover(edit restored, small_shape, record[..size]) fails Mismatch {}
  }
}

test "no solid pixel of any mark is left without its color" (
  width: Small,
  height: Small,
  sampling: Sampling,
  drawn: Drawn,
) {
  shape = Shape { width, height, sampling }
  [_, blue, _] = shape.planes() else return  // A gray picture has no color to lose.
  mark = drawn.mark(shape, :yellow) else return
  (neutral, yellow_luma) = (u8(128), u8(205))
  var frame = Frame { samples: List.filled(shape.frame_size(), neutral) }
  _ = cover(edit frame, shape, [mark])

  for y in 0..height {
    for x in 0..width {
      if frame.samples[y * width + x] != yellow_luma { continue }
      expect frame.samples[blue.index(u16(x >> blue.x_shift), y >> blue.y_shift)] < neutral
    }
  }
}
