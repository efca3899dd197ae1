// Decides where in the picture a streamer, a flash or the counter goes, and how large it is.
import ./font
import ./lanes { Flight }
import ./marks { Disc, Label, Mark, Opacity, Stripe, parts }
import ./meters { Count }
import ./picture { Shape, Side }
import ./reel { Format }
import ./schedule { Streamer }

pub fn streamer_mark(streamer: Streamer, frame: Int, shape: Shape) -> Mark {
  proved require streamer.flight.last == streamer.landing.frame
  claim shows(result, streamer, frame, shape)

  thickness = min(max(shape.width / 120, 2), max(shape.width - 1, 1)) * parts
  left = progress(streamer.flight, frame, shape.width * parts - thickness)
  stripe = Stripe { left: i32(left), right: i32(left + thickness), rim: i32(rim(shape) * parts) }
  (top, bottom) = streamer.lane.rows(u16(shape.height))
  stripe.mark(shape, top, bottom, streamer.color) else panic("a stripe is always in the picture")
}

// Returns how far a streamer has come on this frame, out of `distance`. It moves at a steady speed,
// and is worked out afresh for each frame, so it can't drift.
fn progress(flight: Flight, frame: Int, distance: Int) -> Int {
  require flight.first <= frame <= flight.last, 0 <= distance
  claim 0 <= result <= distance
  claim if distance > 0 { (result == distance) == (frame == flight.last) }
  claim if frame < flight.last {
    0
      <= distance * (frame - flight.first) - result * (flight.last - flight.first)
      < flight.last - flight.first
  }

  if frame == flight.last {
    distance
  } else {
    distance * (frame - flight.first) / (flight.last - flight.first)
  }
}

pub fn flash_mark(opacity: Opacity, format: Format) -> Mark {
  (width, height) = (F32(format.shape.width), F32(format.shape.height))
  disc = Disc {
    x: width / 2.0,
    y: height / 2.0,
    radius: max(min(width * format.pixel_aspect, height) / 6.0, 1.0),
    rim: F32(rim(format.shape)),
    pixel_aspect: format.pixel_aspect,
    opacity,
  }

  disc.mark(format.shape, :white) else panic("the center is in the picture")
}

// The counter is at the bottom left, and is yellow on a downbeat.
pub fn counter_mark(count: Count, shape: Shape) -> Mark {
  glyphs = font.digits(count.bar) + [font.colon] + font.digits(count.beat)
  columns = marks.label_columns(glyphs.size)
  cell: Side = max(min(shape.height / 108, shape.width / (2 * columns)), 1)
  margin = min(shape.width, shape.height) / 24
  top = max(shape.height - margin - marks.label_rows * cell, 0)
  label = Label { left: u16(margin), top: u16(top), cell, glyphs }
  label.mark(shape, if count.beat == 1 { :yellow } else { :white })
    else panic("its corner is in the picture")
}

fn rim(shape: Shape) -> Int { max(shape.width / 640, 1) }

// Whether the mark is this streamer on this frame: in its color, on just its lane's rows, whole,
// as far across as a steady speed takes it, and at the right edge only on its cue's frame. A
// picture that's one pixel wide has nowhere else to put it.
pub spec fn shows(mark: Mark, streamer: Streamer, frame: Int, shape: Shape) -> Bool {
  opaque
  :stripe(stripe) = mark.figure else return false
  (flight, edge) = (streamer.flight, shape.width * parts)
  (distance, frames) = (edge - (stripe.right - stripe.left), flight.last - flight.first)
  mark.color == streamer.color
    and streamer.lane.count <= lanes.most_lanes(u16(shape.height))
    and (Int(mark.area.top), Int(mark.area.bottom)) == streamer.lane.rows(u16(shape.height))
    and mark.area.left * parts <= stripe.left
    and stripe.left + parts <= stripe.right <= mark.area.right * parts
    and (frames == 0 or 0 <= distance * (frame - flight.first) - stripe.left * frames < frames)
    and (stripe.right == edge) == (frame == streamer.landing.frame or shape.width == 1)
}
