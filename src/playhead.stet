// Converts beats to frames and back, exactly.
//
// Time is measured in frames, with frame n shown at time n. It's never rounded until a frame is
// asked for, so no error can build up.
import ./fraction { Fraction }
import ./sheet { Sheet, Span }

pub type Rate = Fraction where not it.is_zero()  // Frames a second.

// A stretch of music with one tempo and one meter, which lasts until the next.
data Section { beat: Fraction, frames_per_beat: Fraction }

// After many tempo changes, an exact time runs to kilobytes. So a playhead keeps only the times at
// which its present section begins and ends, and is quickest when it's asked in order.
pub type Playhead {
  sections: List<Section>,
  start: Fraction,
  index: Size,
  begins: Fraction,
  ends: Fraction?,
}

pub fn frames_in(span: Span, rate: Rate) -> Fraction {
  match span {
    :seconds(seconds) => seconds.times(rate)
    :frames(frames) => frames
  }
}

pub fn Playhead.new(music: Sheet, rate: Rate) -> Playhead {
  start = frames_in(music.start, rate)
  var playhead = Playhead {
    sections: sections_of(music, rate),
    start,
    index: 0,
    begins: start,
    ends: none,
  }

  playhead.enter(0, start)
  playhead
}

// Returns the frame nearest this many beats into the music, or none if that's beyond an Int.
pub fn Playhead.frame_of(edit self, beat: Fraction) -> Int? {
  if beat.compare(@sections[@index].beat) < 0 { @enter(0, @start) }
  while @ends is some(ends) and @sections[@index + 1].beat.compare(beat) <= 0 {
    @enter(@index + 1, ends)
  }

  @sections[@index].time_of(beat, @begins).nearest()
}

// Returns how far the music has got by this frame: the beats below the result are those for which
// `frame_of` gives this frame or an earlier one.
pub fn Playhead.beats_reached(edit self, frame: Size) -> Fraction {
  time = Fraction(2 * frame + 1, 2)  // From here on, the next frame is the nearest.
  if @index > 0 and time.compare(@begins) < 0 { @enter(0, @start) }
  while @ends is some(ends) and ends.compare(time) <= 0 { @enter(@index + 1, ends) }

  elapsed = time.minus(@begins) else return Fraction(0)  // The music hasn't begun.
  section = @sections[@index]
  section.beat.plus(elapsed.over(section.frames_per_beat))
}

fn Playhead.enter(edit self, index: Size, take begins: Fraction) {
  @ends = @sections.get(index + 1).map(next => @sections[index].time_of(next.beat, begins))
  @index = index
  @begins = begins
}

fn Section.time_of(self, beat: Fraction, begins: Fraction) -> Fraction {
  beats_in = beat.minus(@beat) else panic("the beat is in this section")
  begins.plus(beats_in.times(@frames_per_beat))
}

// A change of meter starts a section too, since the tempo carries on in the same notes while the
// beat may become another.
fn sections_of(music: Sheet, rate: Rate) -> List<Section> {
  (tempos, runs) = (music.tempos, music.meters.runs)
  var beats = tempos.map(tempo => tempo.beat) + runs.map(run => Fraction(run.first_beat))
  beats.sort_with((a, b) => a.compare(b) < 0)

  frames_per_minute = rate.times(Fraction(60))
  beats.map(beat => {
    tempo = tempos[tempos.partition_point(it => it.beat.compare(beat) <= 0) - 1]
    run = runs[runs.partition_point(it => Fraction(it.first_beat).compare(beat) <= 0) - 1]
    beats_per_minute = tempo.whole_notes_per_minute.times(Fraction(run.meter.unit))
    Section { beat, frames_per_beat: frames_per_minute.over(beats_per_minute) }
  })
}
