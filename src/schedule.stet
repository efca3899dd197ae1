// Puts each cue of a sheet on its frame, and each streamer in its lane.
import ./lanes { Flight, Lane }
import ./playhead { Playhead, Rate }
import ./ratio
import ./sheet { Color, Cue, Sheet }
import ./tempo_map { TempoMap }

// Years of film, and small enough to multiply by a position in the picture.
pub type Frame = Int where 0 <= it < 1 << 32

// The line and place that a cue was written at, and the frame nearest its beat.
pub data Landing { line: Int, place: Text, frame: Frame }

// A streamer that would set off before the reel begins has a negative `flight.first`.
pub data Streamer { landing: Landing, flight: Flight, color: Color, lane: Lane }

pub type Schedule { pub readonly streamers: List<Streamer>, pub readonly flashes: List<Landing> }
  // Streamers are in the order they set off, and flashes in the order they land.
  claim @streamers.sorted((a, b) => a.flight.first < b.flight.first)
  claim @flashes.sorted((a, b) => a.frame < b.frame)
  // A streamer's flight ends on its cue's frame.
  claim every streamer in @streamers { streamer.flight.last == streamer.landing.frame }
  // Streamers that are on screen together have different lanes.
  claim have_own_lanes(@streamers)

pub spec fn have_own_lanes(streamers: [Streamer]) -> Bool {
  every j in 0..streamers.size {
    every i in 0..j {
      if lanes.overlap(streamers[i].flight, streamers[j].flight) {
        lanes.are_apart(streamers[i].lane, streamers[j].lane)
      }
    }
  }
}

// Whether it has each of the sheet's cues once, as it was asked for, and nothing else.
pub spec fn Schedule.has_cues_of(self, music: Sheet, rate: Rate) -> Bool {
  map = tempo_map.of(music, rate.value())
  @flashes.map(flash => flash.promise(0, :white))
      == promises(music.cues.filter(cue => cue.signal is :flash), map)
    and is_permutation(
      @streamers.map(it => it.promise()),
      promises(music.cues.filter(cue => cue.signal is not :flash), map),
    )
}

// All that a cue asks for, in frames. A flash counts as white, with no length.
pub spec data Promise { line: Int, place: Text, frame: Int, length: Int, color: Color }

spec fn promises(cues: [Cue], map: TempoMap) -> [Promise] { cues.map(cue => promise_of(cue, map)) }

spec fn promise_of(cue: Cue, map: TempoMap) -> Promise {
  opaque
  flash = Promise {
    line: cue.line,
    place: cue.place,
    frame: map.frame_of(cue.beat.value()),
    length: 0,
    color: :white,
  }

  :streamer(span, color) = cue.signal else return flash
  Promise { ..flash, length: tempo_map.frames_in(span, map.rate).nearest(), color }
}

spec fn Streamer.promise(self) -> Promise { @landing.promise(@flight.last - @flight.first, @color) }

spec fn Landing.promise(self, length: Int, color: Color) -> Promise {
  Promise { line: @line, place: @place, frame: @frame, length, color }
}

pub data OutOfReach { line: Int }

pub OutOfReach is Shown {
  fn text(self) -> Text {
    "line {@line}: this cue is billions of frames away, or as long"
  }
}

data Launch { landing: Landing, flight: Flight, color: Color }

spec fn Launch.promise(self) -> Promise { @landing.promise(@flight.last - @flight.first, @color) }

pub fn Schedule.new(music: Sheet, rate: Rate) -> Schedule {
  claim if succeeds {
    result.streamers.size + result.flashes.size == music.cues.size
  }

  spec map = tempo_map.of(music, rate.value())
  claim if succeeds { result.has_cues_of(music, rate) }
  claim succeeds
    == (tempo_map.is_playable(music, rate.value()) and every cue in music.cues {
      promise_of(cue, map).frame < 1 << 32 and promise_of(cue, map).length < 1 << 32
    })

  proof cues_land_in_order(music, rate)
  var head = Playhead(music, rate), launches = List<Launch>(), flashes = List<Landing>()
  for at, cue in music.cues {
    invariant launches.size + flashes.size == at
    invariant identical(head.map, map)
    invariant flashes.map(flash => flash.promise(0, :white))
      == promises(music.cues[..at].filter(it => it.signal is :flash), map)
    invariant launches.map(launch => launch.promise())
      == promises(music.cues[..at].filter(it => it.signal is not :flash), map)
    invariant every launch in launches { launch.flight.last == launch.landing.frame }
    invariant every done in music.cues[..at] {
      promise_of(done, map).frame < 1 << 32 and promise_of(done, map).length < 1 << 32
    }

    invariant flashes.sorted((a, b) => a.frame < b.frame)
    invariant every flash in flashes {
      every i in at..music.cues.size { flash.frame <= map.frame_of(music.cues[i].beat.value()) }
    }

    proof one_more_cue(music.cues, at, map)
    prove promise_of(cue, map).frame == map.frame_of(cue.beat.value())
    frame = as_frame(head.frame_of(cue.beat), cue.line)
    landing = Landing { line: cue.line, place: cue.place, frame }
    match cue.signal {
      :flash => flashes.push(landing)
      :streamer(span, color) => {
        length = as_frame(playhead.frames_in(span, rate).nearest(), cue.line)
        launches.push(Launch {
          landing,
          flight: Flight { first: frame - length, last: frame },
          color,
        })

        prove launches[launches.size - 1].promise() == promise_of(cue, map)
      }
    }
  }

  spec as_written = launches
  launches.sort_by(launch => launch.flight.first)
  proof permutation_map(launches, as_written, launch => launch.promise())
  Schedule { streamers: with_lanes(launches), flashes }
}

proof fn one_more_cue(cues: [Cue], at: Int, map: TempoMap) {
  require 0 <= at < cues.size
  claim promises(cues[..at + 1].filter(it => it.signal is not :flash), map)
    == promises(cues[..at].filter(it => it.signal is not :flash), map)
      + if cues[at].signal is :flash { [] } else { [promise_of(cues[at], map)] }
}

proof fn cues_land_in_order(music: Sheet, rate: Rate) {
  require rate.value() != ratio.whole(0)

  spec map = tempo_map.of(music, rate.value())
  spec cues = music.cues
  claim every j in 0..cues.size {
    every i in 0..j {
      map.frame_of(cues[i].beat.value()) <= map.frame_of(cues[j].beat.value())
    }
  } by {
    tempo_map.sheets_keep_moving(music, rate.value())
    tempo_map.frames_keep_order(map, cues[i].beat.value(), cues[j].beat.value())
  }
}

fn as_frame(number: Int?, line: Int) -> Frame {
  if number is some(found) and Frame.of(found) is some(frame) { return frame }
  fail OutOfReach { line }
}

fn with_lanes(launches: [Launch]) -> List<Streamer> {
  proved require launches.sorted((a, b) => a.flight.first < b.flight.first)
  claim result.size == launches.size
  claim have_own_lanes(result)
  claim result.map(it => it.promise()) == launches.map(launch => launch.promise())
  claim every i, launch in launches {
    result[i].landing == launch.landing
      and result[i].flight == launch.flight
      and result[i].color == launch.color
  }

  assigned = lanes.assign(launches.map(launch => launch.flight))
  List.filled_by(launches.size, i => {
    Launch { landing, flight, color } = launches[i]
    Streamer { landing, flight, color, lane: assigned[i] }
  })
}
