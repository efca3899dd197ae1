// Decides what the conductor sees on each frame, by keeping track of the streamers in flight.
import ./counting { Counter }
import ./lanes
import ./marks { Mark, Opacity, parts }
import ./picture { Shape }
import ./reel { Format }
import ./schedule { Landing, Schedule, Streamer }
import ./sheet { Sheet }
import ./sizing

// A flash is solid on its beat's frame, and then fades.
const flash_opacities: List<Opacity> = [parts, parts / 2, parts / 5]

// A cue that can't be drawn stops the run, so that it isn't missed on the scoring stage.
pub type Undrawable = past_the_end(Landing, frames: Int) | crowded(Landing, lanes: Int, room: Int)

pub Undrawable is Shown {
  fn text(self) -> Text {
    match self {
      :past_the_end(cue, frames) => "line {cue.line}: this cue lands on frame {cue.frame}, but the reel ends before frame {frames}"
      :crowded(cue, needed, room) => "line {cue.line}: the streamers here need {needed} lanes, but the picture has room for {room}"
    }
  }
}

pub type Overlay {
  format: Format,
  cues: Schedule,
  counter: Counter,
  frame: Size = 0,  // The next to be drawn.
  launched: Size = 0,
  flying: List<Streamer> = [],
}
  // `flying` is the streamers that have been launched and haven't landed, and none lands
  // unlaunched.
  claim @launched <= @cues.streamers.size
    and @flying == not_landed(@cues.streamers[..@launched], @frame)
  claim every i, streamer in @cues.streamers {
    if i < @launched { streamer.flight.first <= @frame } else { streamer.flight.last >= @frame }
  }

pub fn Overlay.new(music: Sheet, format: Format) -> Overlay {
  claim if succeeds {
    result.cues.has_cues_of(music, format.rate)
      and result.frame == 0
      and identical(result.format, format)
  }

  claim if succeeds { result.counter.is_for(music, format.rate) }

  cues = Schedule(music, format.rate)
  room = lanes.most_lanes(u16(format.shape.height))
  if cues.streamers.first_where(streamer => streamer.lane.index >= room) is some(streamer) {
    fail Undrawable.crowded(streamer.landing, streamer.lane.count, room)
  }

  Overlay { format, cues, counter: Counter(music, format.rate) }
}

// Returns the next frame's marks. Streamers come last, so that nothing hides one.
pub fn Overlay.next(edit self) -> List<Mark> {
  claim @frame == old @frame + 1 and identical(@cues, old @cues) and identical(@format, old @format)

  // The counter stays with its music, and is asked about no other frame.
  claim @counter.counts_as(old @counter)
  claim before Counter.count_on(_, frame) { frame == old @frame }

  // Every streamer that's in flight is drawn, in its lane.
  claim shows_just(result, in_flight(@cues.streamers, old @frame), old @frame, @format.shape)
  claim stripes_share_no_row(result)

  // There's a solid disc on just the frames that have a flash.
  claim result.any(mark => is_solid_disc(mark))
    == @cues.flashes.any(flash => flash.frame == old @frame)

  var found = List<Mark>()
  if @counter.count_on(@frame) is some(count) {
    found.push(sizing.counter_mark(count, @format.shape))
  }

  if @flash_opacity() is some(opacity) { found.push(sizing.flash_mark(opacity, @format)) }

  @launch()
  for i, streamer in @flying {
    invariant shows_just(found, @flying[..i], @frame, @format.shape)
    invariant found.any(mark => is_solid_disc(mark))
      == @cues.flashes.any(flash => flash.frame == @frame)

    found.push(sizing.streamer_mark(streamer, @frame, @format.shape))
  }

  proof lanes_keep_stripes_apart(found, @cues.streamers, @frame, @format.shape)
  @advance()
  found
}

fn Overlay.launch(edit self) {
  claim identical(self, Overlay { ..old self, launched: @launched, flying: @flying })
  claim @flying == in_flight(@cues.streamers, @frame)
  claim every streamer in @cues.streamers[@launched..] { streamer.flight.first > @frame }

  while @cues.streamers.get(@launched) is some(streamer) and streamer.flight.first <= @frame {
    invariant @launched <= @cues.streamers.size
      and @flying == not_landed(@cues.streamers[..@launched], @frame)
    invariant every i, other in @cues.streamers {
      if i < @launched { other.flight.first <= @frame } else { other.flight.last >= @frame }
    }

    @flying.push(streamer)
    @launched += 1
  }

  prove @flying == in_flight(@cues.streamers[..@launched], @frame)
  prove in_flight(@cues.streamers[@launched..], @frame).is_empty()
}

fn Overlay.advance(edit self) {
  claim identical(self, Overlay { ..old self, frame: old @frame + 1, flying: @flying })
  proved require every streamer in @cues.streamers[@launched..] { streamer.flight.first > @frame }

  proof landings_add_up(@cues.streamers[..@launched], @frame)
  frame = @frame
  @flying.retain(streamer => streamer.flight.last > frame)
  @frame += 1
}

// Call this when the reel has ended. It fails unless every cue has landed.
pub fn Overlay.finish(self) {
  claim succeeds
    == (@cues.flashes.all(flash => flash.frame < @frame)
      and @cues.streamers.all(streamer => streamer.landing.frame < @frame))

  @check_cues_within(@frame)
}

// Fails with the earliest cue that a reel of this many frames would miss, if there is one.
pub fn Overlay.check_cues_within(self, frames: Int) {
  claim succeeds
    == (@cues.flashes.all(flash => flash.frame < frames)
      and @cues.streamers.all(streamer => streamer.landing.frame < frames))

  missed = @cues.streamers.map(streamer => streamer.landing) + @cues.flashes
  if missed.filter(cue => cue.frame >= frames).min_by(cue => cue.frame) is some(cue) {
    fail Undrawable.past_the_end(cue, frames)
  }
}

fn Overlay.flash_opacity(self) -> Opacity? {
  claim (result == parts) == @cues.flashes.any(flash => flash.frame == @frame)

  landed = @cues.flashes.partition_point(flash => flash.frame <= @frame)
  latest = try @cues.flashes.get(landed - 1)
  flash_opacities.get(@frame - latest.frame)
}

// ## Terms and lemmas for the claims

spec fn not_landed(streamers: [Streamer], frame: Int) -> [Streamer] {
  streamers.filter(streamer => streamer.flight.last >= frame)
}

spec fn in_flight(streamers: [Streamer], frame: Int) -> [Streamer] {
  streamers.filter(streamer => streamer.flight.first <= frame <= streamer.flight.last)
}

// Whether the marks end with a stripe for each of these streamers, and have no other stripe.
spec fn shows_just(found: [Mark], streamers: [Streamer], frame: Int, shape: Shape) -> Bool {
  first_stripe = found.size - streamers.size
  first_stripe >= 0 and every i, mark in found {
    if i < first_stripe {
      mark.figure is not :stripe(_)
    } else {
      sizing.shows(mark, streamers[i - first_stripe], frame, shape)
    }
  }
}

spec fn is_solid_disc(mark: Mark) -> Bool { mark.figure is :disc(disc) and disc.opacity == parts }

spec fn stripes_share_no_row(found: [Mark]) -> Bool {
  every j, later in found {
    every earlier in found[..j] {
      if earlier.figure is :stripe(_) and later.figure is :stripe(_) {
        are_on_other_rows(earlier, later)
      }
    }
  }
}

spec fn are_on_other_rows(a: Mark, b: Mark) -> Bool {
  a.area.bottom <= b.area.top or b.area.bottom <= a.area.top
}

proof fn lanes_keep_stripes_apart(found: [Mark], streamers: [Streamer], frame: Int, shape: Shape) {
  spec flying = in_flight(streamers, frame)

  require schedule.have_own_lanes(streamers), shows_just(found, flying, frame, shape)

  claim stripes_share_no_row(found)

  // These all overlap on this frame, so each has a lane of its own.
  prove schedule.have_own_lanes(flying)
  first_stripe = found.size - flying.size
  prove every j in first_stripe..found.size {
    every i in first_stripe..j { are_on_other_rows(found[i], found[j]) }
  } by {
    two_stripes_are_apart(
      found[i],
      flying[i - first_stripe],
      found[j],
      flying[j - first_stripe],
      frame,
      shape,
    )
  }
}

proof fn two_stripes_are_apart(
  a: Mark,
  of_a: Streamer,
  b: Mark,
  of_b: Streamer,
  frame: Int,
  shape: Shape,
) {
  require sizing.shows(a, of_a, frame, shape),
    sizing.shows(b, of_b, frame, shape),
    lanes.are_apart(of_a.lane, of_b.lane)
  claim are_on_other_rows(a, b)
}

proof fn landings_add_up(streamers: [Streamer], frame: Int) {
  claim not_landed(streamers, frame).filter(streamer => streamer.flight.last > frame)
    == not_landed(streamers, frame + 1)

  if streamers.size > 0 { landings_add_up(streamers[..streamers.size - 1], frame) }
}
