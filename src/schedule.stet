// Puts each cue of a sheet on its frame, and each streamer in its lane.
import ./film_time
import ./fraction { Fraction }
import ./lanes { Flight, Lane }
import ./playhead { Playhead }
import ./rates { Rate }
import ./ratio { Ratio }
import ./sheet { Color, Sheet, Signal }
import ./tempo_map

// Years of film, and small enough to multiply by a position in the picture.
pub type FrameNumber = Int where 0 <= it < 1 << 32

// The line and place that a cue was written at, and the frame nearest its beat. A cue that's locked
// to picture has no place.
pub data Landing { line: Int, place: Text?, frame: FrameNumber }

// A streamer that would set off before the reel begins has a negative `flight.first`.
pub data Streamer { landing: Landing, flight: Flight, color: Color, lane: Lane }

pub type Schedule { pub readonly streamers: List<Streamer>, pub readonly flashes: List<Landing> }
  // Streamers are in the order they set off, and flashes in the order they land.
  claim @streamers.sorted((a, b) => a.flight.first < b.flight.first)
  claim @flashes.sorted((a, b) => a.frame < b.frame)
  // A streamer's flight ends on its cue's frame.
  claim every streamer in @streamers { streamer.flight.last == streamer.landing.frame }
  // Streamers that are on screen together have different lanes.
  claim have_own_lanes(@streamers)

pub spec fn have_own_lanes(streamers: [Streamer]) -> Bool {
  every j in 0..streamers.size {
    every i in 0..j {
      if lanes.overlap(streamers[i].flight, streamers[j].flight) {
        lanes.are_apart(streamers[i].lane, streamers[j].lane)
      }
    }
  }
}

// Whether it has each of the sheet's cues once, as it was asked for, and nothing else.
pub spec fn Schedule.has_cues_of(self, music: Sheet, rate: Rate) -> Bool {
  is_permutation(
    @flashes.map(flash => flash.promise(0, none)),
    promises(music, rate.value()).filter(it => it.color is none),
  )
    and is_permutation(
      @streamers.map(it => it.promise()),
      promises(music, rate.value()).filter(it => it.color is not none),
    )
}

// All that a cue asks for, in frames. A flash has no length and no color.
pub spec data Promise { line: Int, place: Text?, frame: Int, length: Int, color: Color? }

spec fn promises(music: Sheet, rate: Ratio) -> [Promise] {
  map = tempo_map.of(music, rate)
  music.cues.map(
    cue => promise_of(cue.line, cue.place, map.time_of(cue.beat.value()), cue.signal, rate)
  )
    + music.locked.map(
      cue => promise_of(
        cue.line,
        none,
        tempo_map.time_in(:at(cue.label), music.reel, rate),
        cue.signal,
        rate,
      )
    )
}

spec fn promise_of(line: Int, place: Text?, time: Ratio, signal: Signal, rate: Ratio) -> Promise {
  opaque
  flash = Promise { line, place, frame: time.nearest(), length: 0, color: none }
  :streamer(span, color) = signal else return flash
  Promise { ..flash, length: tempo_map.frames_in(span, rate).nearest(), color }
}

spec fn Promise.is_in_reach(self) -> Bool { @frame < 1 << 32 and @length < 1 << 32 }

spec fn Streamer.promise(self) -> Promise { @landing.promise(@flight.last - @flight.first, @color) }

spec fn Landing.promise(self, length: Int, color: Color?) -> Promise {
  Promise { line: @line, place: @place, frame: @frame, length, color }
}

pub data OutOfReach { line: Int }

pub OutOfReach is Shown {
  fn text(self) -> Text {
    "line {@line}: this cue is billions of frames away, or as long"
  }
}

// `side` is -1, 0 or 1 if the cue's exact time is before its frame's, the same or after it.
data Arrival { landing: Landing, side: Int }

// A streamer that has no lane yet.
data Launch { arrival: Arrival, flight: Flight, color: Color }
  where flight.last == arrival.landing.frame

// A sheet's cues on their frames, by kind.
data Arrivals { flashes: List<Arrival> = [], launches: List<Launch> = [] }

spec fn Launch.promise(self) -> Promise {
  @arrival.landing.promise(@flight.last - @flight.first, @color)
}

// Whether it has just these cues, with each kind in this order.
spec fn Arrivals.keeps(self, asked: [Promise]) -> Bool {
  opaque
  @flashes.map(flash => flash.landing.promise(0, none)) == asked.filter(it => it.color is none)
    and @launches.map(launch => launch.promise()) == asked.filter(it => it.color is not none)
}

pub fn Schedule.new(music: Sheet, rate: Rate) -> Schedule {
  claim if succeeds { result.has_cues_of(music, rate) }
  claim succeeds
    == (tempo_map.is_playable(music, rate.value())
      and every promise in promises(music, rate.value()) { promise.is_in_reach() })

  var cues = Arrivals(music, rate)
  spec as_written = cues
  cues.flashes.sort_by(flash => flash.order())
  cues.launches.sort_by(launch => (launch.flight.first, launch.arrival.order()))
  proof permutation_map(cues.flashes, as_written.flashes, flash => flash.landing.promise(0, none))
  proof permutation_map(cues.launches, as_written.launches, launch => launch.promise())
  flashes = cues.flashes.map(flash => flash.landing)

  // The sorts only reorder the promises, and a flash's is all in its landing.
  prove flashes.map(flash => flash.promise(0, none))
    == cues.flashes.map(flash => flash.landing.promise(0, none))
  Schedule { streamers: with_lanes(cues.launches), flashes }
}

// Orders cues by their exact arrival, and then by line. Exact times are too large to keep. But only
// cues on beats can be to one side of their frame, and the sheet has those in order, which a sort
// keeps.
fn Arrival.order(self) -> (Int, Int, Int) {
  (@landing.frame, @side, if @side == 0 { @landing.line } else { 0 })
}

fn Arrivals.new(music: Sheet, rate: Rate) -> Arrivals {
  spec asked = promises(music, rate.value())
  claim succeeds
    == (tempo_map.is_playable(music, rate.value())
      and every promise in asked { promise.is_in_reach() })
  claim if succeeds { result.keeps(asked) }

  var head = Playhead(music, rate), cues = Arrivals {}
  for at, cue in music.cues {
    invariant cues.keeps(asked[..at])
    invariant every i in 0..at { asked[i].is_in_reach() }

    cues.add(cue.line, cue.place, head.time_of(cue.beat), cue.signal, rate)
  }

  ruler = film_time.ruler_of(music, rate)
  for at, cue in music.locked {
    invariant cues.keeps(asked[..music.cues.size + at])
    invariant every i in 0..music.cues.size + at { asked[i].is_in_reach() }

    time = film_time.time_in(:at(cue.label), ruler, rate)
    spec done = music.cues.size + at
    prove asked[done] == promise_of(cue.line, none, time.value(), cue.signal, rate.value())
    prove asked[..done + 1] == asked[..done] + [asked[done]]
    cues.add(cue.line, none, time, cue.signal, rate)
  }

  cues
}

fn Arrivals.add(edit self, line: Int, place: Text?, time: Fraction, signal: Signal, rate: Rate) {
  spec asked = promise_of(line, place, time.value(), signal, rate.value())
  claim succeeds == asked.is_in_reach()
  claim every earlier: List<Promise> {
    if succeeds and (old self).keeps(earlier) { @keeps(earlier + [asked]) }
  }

  frame = as_frame(time.nearest_int(), line)
  arrival = Arrival { landing: Landing { line, place, frame }, side: time.compare(Fraction(frame)) }
  match signal {
    :flash => @flashes.push(arrival)
    :streamer(span, color) => {
      length = as_frame(film_time.frames_in(span, rate).nearest_int(), line)
      flight = Flight { first: frame - length, last: frame }
      @launches.push(Launch { arrival, flight, color })
    }
  }
}

fn as_frame(number: Int?, line: Int) -> FrameNumber {
  if number is some(found) and FrameNumber.of(found) is some(frame) { return frame }
  fail OutOfReach { line }
}

fn with_lanes(launches: [Launch]) -> List<Streamer> {
  proved require launches.sorted((a, b) => a.flight.first < b.flight.first)
  claim result.size == launches.size
  claim have_own_lanes(result)
  claim result.map(it => it.promise()) == launches.map(launch => launch.promise())
  claim every i, launch in launches {
    result[i].landing == launch.arrival.landing
      and result[i].flight == launch.flight
      and result[i].color == launch.color
  }

  assigned = lanes.assign(launches.map(launch => launch.flight))
  List.filled_by(launches.size, i => {
    Launch { arrival, flight, color } = launches[i]
    Streamer { landing: arrival.landing, flight, color, lane: assigned[i] }
  })
}
