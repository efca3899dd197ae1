// Puts each cue of a sheet on its frame, and each streamer in its lane.
import ./lanes { Flight, Lane }
import ./playhead { Playhead, Rate }
import ./sheet { Color, Sheet }

// Years of film, and small enough to multiply by a position in the picture.
pub type Frame = Int where 0 <= it < 1 << 32

// The line and place that a cue was written at, and the frame nearest its beat.
pub data Landing { line: Int, place: Text, frame: Frame }

// A streamer that would set off before the reel begins has a negative `flight.first`.
pub data Streamer { landing: Landing, flight: Flight, color: Color, lane: Lane }

// Streamers are in the order they set off, and flashes in the order they land.
pub type Schedule { pub readonly streamers: List<Streamer>, pub readonly flashes: List<Landing> }

pub data OutOfReach { line: Int }

pub OutOfReach is Shown {
  fn text(self) -> Text {
    "line {@line}: this cue is billions of frames away, or as long"
  }
}

data Launch { landing: Landing, flight: Flight, color: Color }

pub fn Schedule.new(music: Sheet, rate: Rate) -> Schedule {
  claim if succeeds {
    result.streamers.size + result.flashes.size == music.cues.size
  }

  var head = Playhead(music, rate), launches = List<Launch>(), flashes = List<Landing>()
  for at, cue in music.cues {
    invariant launches.size + flashes.size == at

    frame = as_frame(head.frame_of(cue.beat), cue.line)
    landing = Landing { line: cue.line, place: cue.place, frame }
    match cue.signal {
      :flash => flashes.push(landing)
      :streamer(span, color) => {
        length = as_frame(playhead.frames_in(span, rate).nearest(), cue.line)
        launches.push(Launch {
          landing,
          flight: Flight { first: frame - length, last: frame },
          color,
        })
      }
    }
  }

  launches.sort_by(launch => launch.flight.first)
  Schedule { streamers: with_lanes(launches), flashes }
}

fn as_frame(number: Int?, line: Int) -> Frame {
  if number is some(found) and Frame.of(found) is some(frame) { return frame }
  fail OutOfReach { line }
}

fn with_lanes(launches: [Launch]) -> List<Streamer> {
  claim result.size == launches.size
  claim every j in 0..result.size {
    every i in 0..j {
      if lanes.overlap(result[i].flight, result[j].flight) {
        lanes.are_apart(result[i].lane, result[j].lane)
      }
    }
  }

  assigned = lanes.assign(launches.map(launch => launch.flight))
  List.filled_by(launches.size, i => {
    Launch { landing, flight, color } = launches[i]
    Streamer { landing, flight, color, lane: assigned[i] }
  })
}

// Returns a table of the cues, in the order they land.
pub fn Schedule.report(self) -> Text {
  var cues = @flashes.map(flash => (flash, copy "flash"))
  for streamer in @streamers {
    Streamer { landing, flight, color, lane } = streamer
    cues.push(
      (
        landing,
        "{color.name} streamer from frame {flight.first}, in lane {lane.index + 1} of {lane.count}",
      )
    )
  }

  cues.sort_by(((landing, _)) => (landing.frame, landing.line))
  var report = row("place", "frame", "cue")
  for (landing, cue) in cues { report.add(row(landing.place, "{landing.frame}", cue)) }
  report
}

fn row(place: Str, frame: Str, cue: Str) -> Text {
  "{place.pad_end(10)} {frame.pad_start(7)}  {cue}\n"
}
