// Fits the tempos to the hits. Held beats keep their lengths, so the others make up the difference.
import ./film_time
import ./fraction { Fraction }
import ./rates { Rate }
import ./ratio
import ./sectioning { Section }
import ./sheet { Sheet }
import ./tempo_map { TempoMap }
import ./timecode { Ruler }

// A hit, and what the tempos between the previous one and it are multiplied by.
pub data Fit { beat: Fraction, time: Fraction, factor: Fraction }

pub spec fn are_fits_of(fits: [Fit], map: TempoMap) -> Bool {
  fits.size == map.hits.size and every i, fit in fits { is_fit_of(fit, map, i) }
}

spec fn is_fit_of(fit: Fit, map: TempoMap, index: Int) -> Bool {
  map.hits.get(index) is some(hit)
    and fit.beat.value() == hit.beat
    and fit.time.value() == hit.time
    and fit.factor.value() == map.factor(index)
}

pub data Unmet { line: Int, is_early: Bool }

pub Unmet is Shown {
  fn text(self) -> Text {
    (when, limit) = if @is_early { ("early", "twice") } else { ("late", "half") }
    "line {@line}: this hit is too {when} to meet, even at {limit} the written tempo"
  }
}

// Returns a fit for each hit, or fails with the first in the music that can't be met.
pub fn fit(music: Sheet, sections: [Section], ruler: Ruler?, rate: Rate) -> List<Fit> {
  spec map = tempo_map.of(music, rate.value())

  proved require sectioning.follows(sections, map)
    and film_time.is_ruler_of(ruler, music.reel, rate)

  claim succeeds == every i in 0..music.hits.size { map.can_meet(i) }
  claim if succeeds { are_fits_of(result, map) }

  var fits = List<Fit>(), index = 0, from = film_time.time_in(music.start, ruler, rate)
  for at, hit in music.hits {
    invariant fits.size == at
      and every i in 0..at { is_fit_of(fits[i], map, i) and map.can_meet(i) }
    invariant from.value() == map.before_hit(at).time
    invariant 0 <= index < sections.size and sections[index].beat.value() == map.before_hit(at).beat

    (in_tempo, held) = play_until(hit.beat, sections, edit index, proof_only(map))
    time = film_time.time_in(hit.time, ruler, rate)
    factor = factor_for(in_tempo, from.plus(held), time, hit.line)
    fits.push(Fit { beat: hit.beat, time, factor })
    from = time
  }

  fits
}

// Returns a section's pace as it's played.
pub fn pace_of(section: Section, fits: [Fit]) -> Fraction {
  if not section.is_held and fits.get(section.next_hit) is some(next) {
    section.written_pace.over(next.factor)
  } else {
    section.written_pace
  }
}

// Returns the whole notes a minute that a section is played at, if it isn't held.
pub fn tempo_of(section: Section, fits: [Fit]) -> Fraction {
  if fits.get(section.next_hit) is some(next) {
    section.written_tempo.times(next.factor)
  } else {
    section.written_tempo
  }
}

// Moves on to the section at this beat, and returns how long the beats on the way take as they're
// written: those in tempo, and those that are held.
fn play_until(
  beat: Fraction,
  sections: [Section],
  edit index: Int,
  map: ProofOnly<TempoMap>,
) -> (Fraction, Fraction) {
  proved require sectioning.follows(sections, map) and map.changes().has(beat.value())
  proved require 0 <= index < sections.size and sections[index].beat.value().is_below(beat.value())
  claim 0 <= index < sections.size and sections[index].beat.value() == beat.value()
  claim result.0.value()
    == map.written_length(sections[old index].beat.value(), beat.value(), held: false)
  claim result.1.value()
    == map.written_length(sections[old index].beat.value(), beat.value(), held: true)

  spec from = sections[index].beat.value()
  var in_tempo = Fraction(0), held = Fraction(0)
  while sections[index].beat.compare(beat) < 0 {
    invariant in_tempo.value()
      == map.written_length(from, sections[index].beat.value(), held: false)
    invariant held.value() == map.written_length(from, sections[index].beat.value(), held: true)

    (section, next) = (sections[index], sections[index + 1])
    proof tempo_map.is_steady_as_written(
      map,
      from,
      section.beat.value(),
      next.beat.value(),
      held: false,
    )
    proof tempo_map.is_steady_as_written(
      map,
      from,
      section.beat.value(),
      next.beat.value(),
      held: true,
    )
    length = section.beats_until(next.beat).times(section.written_pace)
    if section.is_held { held = held.plus(length) } else { in_tempo = in_tempo.plus(length) }
    index += 1
  }

  (in_tempo, held)
}

// Returns how much faster to play music of this written length, so that it fills the time.
fn factor_for(written: Fraction, from: Fraction, to: Fraction, line: Int) -> Fraction {
  spec needed = tempo_map.factor_to_fill(written.value(), from.value(), to.value())
  claim succeeds == (not needed.is_below(ratio.of(1, 2)) and not ratio.whole(2).is_below(needed))
  claim if succeeds { result.value() == needed }

  proof ratio.no_time_has_no_factor(written.value(), from.value(), to.value())
  allowed = to.minus(from) else fail Unmet { line, is_early: true }
  proof ratio.no_time_is_left(from.value(), to.value())
  if allowed.is_zero() and written.is_zero() { return Fraction(1) }  // Held beats fill it exactly.
  if allowed.is_zero() { fail Unmet { line, is_early: true } }
  factor = written.over(allowed)
  if factor.compare(Fraction(2)) > 0 { fail Unmet { line, is_early: true } }
  if factor.compare(Fraction(1, 2)) < 0 { fail Unmet { line, is_early: false } }
  factor
}
