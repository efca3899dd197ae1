// Turns a sheet's spans and timecodes into frames of film, exactly. None of it depends on the
// music.
import ./fraction { Fraction }
import ./rates { Rate }
import ./sheet { Sheet, Span, Time }
import ./tempo_map
import ./timecode { Ruler, Stamp }

pub fn frames_in(span: Span, rate: Rate) -> Fraction {
  claim result.value() == tempo_map.frames_in(span, rate.value())

  match span {
    :seconds(seconds) => seconds.times(rate)
    :frames(frames) => frames
  }
}

// Returns the labels of the reel's frames, if the sheet has a `reel` line. It fails if any of the
// sheet's timecodes is wrong.
pub fn ruler_of(music: Sheet, rate: Rate) -> Ruler? {
  claim succeeds == tempo_map.has_valid_timecodes(music, rate.value())
  claim if succeeds { is_ruler_of(result, music.reel, rate) }

  Ruler.of_reel(try music.reel, music.timecodes, rate)
}

pub spec fn is_ruler_of(ruler: Ruler?, reel: Stamp?, rate: Rate) -> Bool {
  if ruler is some(labels) {
    reel is some(first)
      and labels.first == first.label
      and labels.per_second == rate.value().nearest()
  } else {
    reel is none
  }
}

// `time` and `ruler` are from one sheet.
pub fn time_in(time: Time, ruler: Ruler?, rate: Rate) -> Fraction {
  claim every reel: Stamp? {
    if is_ruler_of(ruler, reel, rate) {
      result.value() == tempo_map.time_in(time, reel, rate.value())
    }
  }

  match time {
    :after(span) => frames_in(span, rate)
    :at(label) => {
      labels = ruler else panic("a sheet with a timecode has a `reel` line")
      Fraction.of_whole(labels.frame_of(label) catch _ {
        panic("the ruler has the sheet's timecodes")
      })
    }
  }
}
