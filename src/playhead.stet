// Converts beats to frames and back, exactly.
//
// Time is measured in frames, with frame n shown at time n. It's never rounded until a frame is
// asked for, so no error can build up. A pace is a beat's length in frames.
import ./film_time
import ./fitting { Fit }
import ./fraction { Fraction }
import ./rates { Rate }
import ./ratio { Ratio }
import ./sectioning { Section, follows }
import ./sheet { Sheet }
import ./tempo_map { TempoMap }

// After many tempo changes, an exact time runs to kilobytes, and so does a fitted tempo. So a
// playhead keeps them only for its present section, and is quickest when it's asked in order.
pub type Playhead {
  sections: List<Section>,
  in_tempo: List<Size>,  // The indexes of those that aren't held, which include the last.
  fits: List<Fit>,
  start: Fraction,
  index: Size,
  pace: Fraction,
  begins: Fraction,
  ends: Fraction?,
  pub readonly map: ProofOnly<TempoMap>,
}
  claim follows(@sections, @map) and @start.value() == @map.time_of(ratio.whole(0))
  claim @map.keeps_moving() and fitting.are_fits_of(@fits, @map)
  // Each hit's place sounds at exactly its time.
  claim meets_hits(@map)
  // Each held beat lasts exactly as long as its fermata says.
  claim @map.keeps_holds()
  // The times that it keeps are never stale.
  claim @index < @sections.size and @begins.value() == @map.time_of(@sections[@index].beat.value())
  claim @pace.value() == @map.pace(@sections[@index].beat.value())
  claim (@ends is none) == (@index + 1 == @sections.size)
  claim if @ends is some(ends) and @sections.get(@index + 1) is some(next) {
    ends.value() == @map.time_of(next.beat.value())
  }

pub fn Playhead.new(music: Sheet, rate: Rate) -> Playhead {
  spec map = tempo_map.of(music, rate.value())
  claim succeeds == tempo_map.is_playable(music, rate.value())
  claim if succeeds { identical(result.map, map) }

  ruler = film_time.ruler_of(music, rate)
  (sections, start) =
    (sectioning.sections_of(music, rate), film_time.time_in(music.start, ruler, rate))
  fits = fitting.fit(music, sections, ruler, rate)
  proof tempo_map.sheets_keep_moving(music, rate.value())
  proof tempo_map.hits_sound_on_time(music, rate.value())
  proof tempo_map.held_beats_last_as_written(map)
  pace = fitting.pace_of(sections[0], fits)
  ends = end_of(sections, fits, 0, start, pace, proof_only(map))
  in_tempo = List.filled_by(sections.size, i => Size(i)).filter(i => not sections[i].is_held)
  Playhead {
    sections,
    in_tempo,
    fits,
    start,
    index: 0,
    pace,
    begins: start,
    ends,
    map: proof_only(map),
  }
}

// Returns the time at which this many beats of the music have been played.
pub fn Playhead.time_of(edit self, beat: Fraction) -> Fraction {
  claim identical(@map, old @map) and result.value() == @map.time_of(beat.value())

  @seek(beat)
  proof is_steady_in_section(@sections, @map, @index, beat.value())
  @begins.plus(@sections[@index].beats_until(beat).times(@pace))
}

// Returns the whole notes a minute that are played from this beat on, or if it's held, from the
// next that isn't.
pub fn Playhead.tempo_at(edit self, beat: Fraction) -> Fraction {
  @seek(beat)
  section = @sections[@in_tempo[@in_tempo.partition_point(index => index < @index)]]
  fitting.tempo_of(section, @fits)
}

// Returns how far the music has got by this frame: the beats below the result are those that land
// on this frame or an earlier one.
pub fn Playhead.beats_reached(edit self, frame: Size) -> Fraction {
  claim identical(@map, old @map)
  claim every beat: Ratio {
    beat.is_below(result.value()) == (@map.frame_of(beat) <= frame)
  } by {
    tempo_map.time_keeps_order(@map, beat, result.value())
    ratio.rounds_down_below_half(@map.time_of(beat), frame)
  }

  time = Fraction(2 * frame + 1, 2)  // From here on, the next frame is the nearest.
  @beat_at(time) else Fraction(0)
}

// Returns how many beats into the music this time is, or none if the music hasn't begun.
pub fn Playhead.beat_at(edit self, time: Fraction) -> Fraction? {
  claim identical(@map, old @map)
  claim if result is some(beat) {
    @map.time_of(beat.value()) == time.value()
  } else {
    time.value().is_below(@map.time_of(ratio.whole(0)))
  }

  if @index > 0 and time.compare(@begins) < 0 { @enter(0, @start) }
  while @ends is some(ends) and ends.compare(time) <= 0 {
    invariant identical(@map, old @map)
      and (@index == 0 or not time.value().is_below(@begins.value()))

    @enter(@index + 1, ends)
  }

  elapsed = try time.minus(@begins)
  proof finds_beat_in_section(@sections, @map, @index, time.value())
  @sections[@index].beat.plus(elapsed.over(@pace))
}

// Moves to the section that this beat is in.
fn Playhead.seek(edit self, beat: Fraction) {
  claim identical(@map, old @map) and not beat.value().is_below(@sections[@index].beat.value())
  claim @index + 1 == @sections.size or beat.value().is_below(@sections[@index + 1].beat.value())

  if beat.compare(@sections[@index].beat) < 0 { @enter(0, @start) }
  while @ends is some(ends) and @sections[@index + 1].beat.compare(beat) <= 0 {
    @enter(@index + 1, ends)
  }
}

fn Playhead.enter(edit self, index: Size, take begins: Fraction) {
  proved require index < @sections.size
    and begins.value() == @map.time_of(@sections[index].beat.value())
  claim @index == index and identical(@map, old @map) and identical(@sections, old @sections)

  @pace = fitting.pace_of(@sections[index], @fits)
  @ends = end_of(@sections, @fits, index, begins, @pace, @map)
  @index = index
  @begins = begins
}

// Returns the time at which a section ends, unless it's the last.
fn end_of(
  sections: [Section],
  fits: [Fit],
  index: Size,
  begins: Fraction,
  pace: Fraction,
  map: ProofOnly<TempoMap>,
) -> Fraction? {
  proved require follows(sections, map)
    and index < sections.size
    and begins.value() == map.time_of(sections[index].beat.value())
  proved require fitting.are_fits_of(fits, map) and meets_hits(map)
  proved require pace.value() == map.pace(sections[index].beat.value())
  claim (result is none) == (index + 1 == sections.size)
  claim if result is some(ends) {
    ends.value() == map.time_of(sections[index + 1].beat.value())
  }

  next = try sections.get(index + 1)

  // The sum below comes to a hit's own time, but in terms that would grow with every hit.
  if fits.get(sections[index].next_hit) is some(fit) and fit.beat.compare(next.beat) == 0 {
    return fit.time
  }

  proof is_steady_in_section(sections, map, index, next.beat.value())
  begins.plus(sections[index].beats_until(next.beat).times(pace))
}

spec fn meets_hits(map: TempoMap) -> Bool {
  every hit in map.hits { map.time_of(hit.beat) == hit.time }
}

proof fn is_steady_in_section(sections: [Section], map: TempoMap, index: Int, beat: Ratio) {
  require follows(sections, map), 0 <= index < sections.size

  spec first = sections[index].beat.value()

  require not beat.is_below(first)
  require index + 1 == sections.size or not sections[index + 1].beat.value().is_below(beat)

  claim map.time_of(beat) == map.time_of(first).plus(beat.minus(first).times(map.pace(first)))

  tempo_map.is_steady(map, first, beat)
}

proof fn finds_beat_in_section(sections: [Section], map: TempoMap, index: Int, time: Ratio) {
  require follows(sections, map), map.keeps_moving(), 0 <= index < sections.size

  spec first = sections[index].beat.value()
  spec pace = map.pace(first)
  spec begins = map.time_of(first)
  spec reached = first.plus(time.minus(begins).over(pace))

  require not time.is_below(begins)
  require index + 1 == sections.size or time.is_below(map.time_of(sections[index + 1].beat.value()))

  claim map.time_of(reached) == time

  ratio.place_at_time(begins, first, pace, time)
  if sections.get(index + 1) is some(next) and next.beat.value().is_below(reached) {
    is_steady_in_section(sections, map, index, next.beat.value())
    ratio.further_is_later(begins, first, pace, next.beat.value(), reached)
  }

  is_steady_in_section(sections, map, index, reached)
}
