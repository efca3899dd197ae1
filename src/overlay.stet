// Decides what the conductor sees on each frame, and how large it is.
import ./font
import ./fraction { Fraction }
import ./lanes { Flight }
import ./marks { Bar, Disc, Label, Mark, Opacity, parts }
import ./meters { Count, Meters }
import ./picture { Shape, Side }
import ./playhead { Playhead }
import ./reel { Format }
import ./schedule { Landing, Schedule, Streamer }
import ./sheet { Sheet }

// A flash is solid on its beat's frame, and then fades.
const flash_opacities: List<Opacity> = [parts, parts / 2, parts / 5]

// A cue that can't be drawn stops the run, so that it isn't missed on the scoring stage.
pub type Undrawable = past_the_end(Landing, frames: Int) | crowded(Landing, lanes: Int, room: Int)

pub Undrawable is Shown {
  fn text(self) -> Text {
    match self {
      :past_the_end(cue, frames) => "line {cue.line}: this cue lands on frame {cue.frame}, but the reel ends before frame {frames}"
      :crowded(cue, needed, room) => "line {cue.line}: the streamers here need {needed} lanes, but the picture has room for {room}"
    }
  }
}

pub type Overlay {
  format: Format,
  cues: Schedule,
  meters: Meters,
  end: Fraction?,
  playhead: Playhead,
  frame: Size = 0,  // The next to be drawn.
  launched: Size = 0,
  flying: List<Streamer> = [],
}

pub fn Overlay.new(music: Sheet, format: Format) -> Overlay {
  cues = Schedule(music, format.rate)
  room = lanes.most_lanes(u16(format.shape.height))
  if cues.streamers.first_where(streamer => streamer.lane.index >= room) is some(streamer) {
    fail Undrawable.crowded(streamer.landing, streamer.lane.count, room)
  }

  Overlay {
    format,
    cues,
    meters: music.meters,
    end: music.end,
    playhead: Playhead(music, format.rate),
  }
}

// Returns the next frame's marks. Streamers come last, so that nothing hides one.
pub fn Overlay.next(edit self) -> List<Mark> {
  var found = List<Mark>()
  if @count() is some(count) { found.push(counter_mark(count, @format.shape)) }
  if @flash_opacity() is some(opacity) { found.push(flash_mark(opacity, @format)) }

  while @cues.streamers.get(@launched) is some(streamer) and streamer.flight.first <= @frame {
    @flying.push(streamer)
    @launched += 1
  }

  for streamer in @flying { found.push(streamer_mark(streamer, @frame, @format.shape)) }
  frame = @frame
  @flying.retain(streamer => streamer.flight.last > frame)
  @frame += 1
  found
}

// Call this when the reel has ended. It fails unless every cue has landed.
pub fn Overlay.finish(self) {
  claim succeeds
    == (@cues.flashes.all(flash => flash.frame < @frame)
      and @cues.streamers.all(streamer => streamer.landing.frame < @frame))

  missed = @cues.streamers.map(streamer => streamer.landing) + @cues.flashes
  if missed.filter(cue => cue.frame >= @frame).min_by(cue => cue.frame) is some(cue) {
    fail Undrawable.past_the_end(cue, @frame)
  }
}

// Returns the latest beat to have landed, while the music lasts.
fn Overlay.count(edit self) -> Count? {
  reached = @playhead.beats_reached(@frame)
  if reached.is_zero() or (@end is some(end) and end.compare(reached) < 0) { return none }
  @meters.count(try reached.ceiling() - 1)
}

fn Overlay.flash_opacity(self) -> Opacity? {
  landed = @cues.flashes.partition_point(flash => flash.frame <= @frame)
  latest = try @cues.flashes.get(landed - 1)
  flash_opacities.get(@frame - latest.frame)
}

// Returns how far a streamer has come on this frame, out of `distance`. It moves at a steady speed,
// and is worked out afresh for each frame, so it can't drift.
fn progress(flight: Flight, frame: Int, distance: Int) -> Int {
  require flight.first <= frame <= flight.last, 0 <= distance
  claim 0 <= result <= distance
  claim if distance > 0 { (result == distance) == (frame == flight.last) }
  claim if frame < flight.last {
    0
      <= distance * (frame - flight.first) - result * (flight.last - flight.first)
      < flight.last - flight.first
  }

  if frame == flight.last {
    distance
  } else {
    distance * (frame - flight.first) / (flight.last - flight.first)
  }
}

fn streamer_mark(streamer: Streamer, frame: Int, shape: Shape) -> Mark {
  thickness = min(max(shape.width / 120, 2), shape.width) * parts
  left = progress(streamer.flight, frame, shape.width * parts - thickness)
  bar = Bar { left: i32(left), right: i32(left + thickness), rim: i32(rim(shape) * parts) }
  (top, bottom) = streamer.lane.rows(u16(shape.height))
  bar.mark(shape, top, bottom, streamer.color) else panic("a bar is always in the picture")
}

fn flash_mark(opacity: Opacity, format: Format) -> Mark {
  (width, height) = (F32(format.shape.width), F32(format.shape.height))
  disc = Disc {
    x: width / 2.0,
    y: height / 2.0,
    radius: max(min(width * format.pixel_aspect, height) / 6.0, 1.0),
    rim: F32(rim(format.shape)),
    pixel_aspect: format.pixel_aspect,
    opacity,
  }

  disc.mark(format.shape, :white) else panic("the center is in the picture")
}

// The counter is at the bottom left, and is yellow on a downbeat.
fn counter_mark(count: Count, shape: Shape) -> Mark {
  glyphs = font.digits(count.bar) + [font.colon] + font.digits(count.beat)
  columns = marks.label_columns(glyphs.size)
  cell: Side = max(min(shape.height / 108, shape.width / (2 * columns)), 1)
  margin = min(shape.width, shape.height) / 24
  top = max(shape.height - margin - marks.label_rows * cell, 0)
  label = Label { left: u16(margin), top: u16(top), cell, glyphs }
  label.mark(shape, if count.beat == 1 { :yellow } else { :white })
    else panic("its corner is in the picture")
}

fn rim(shape: Shape) -> Int { max(shape.width / 640, 1) }
