// Fits the tempos to the hits.
import ./fraction { Fraction }
import ./playhead { Rate, Section }
import ./sheet { Sheet }
import ./timecode { Ruler }

// A hit, and what the tempos between the previous one and it are multiplied by.
pub data Fit { beat: Fraction, time: Fraction, factor: Fraction }

pub data Unmet { line: Int, is_early: Bool }

pub Unmet is Shown {
  fn text(self) -> Text {
    (when, limit) = if @is_early { ("early", "twice") } else { ("late", "half") }
    "line {@line}: this hit is too {when} to meet, even at {limit} the written tempo"
  }
}

// Returns a fit for each hit, or fails with the first in the music that can't be met.
pub fn fit(music: Sheet, sections: [Section], ruler: Ruler?, rate: Rate) -> List<Fit> {
  var fits = List<Fit>(), index = 0, from = playhead.time_in(music.start, ruler, rate)
  for hit in music.hits {
    var written = Fraction(0)
    while sections[index].beat.compare(hit.beat) < 0 {
      section = sections[index]
      written =
        written.plus(section.beats_until(sections[index + 1].beat).times(section.written_pace))
      index += 1
    }

    time = playhead.time_in(hit.time, ruler, rate)
    fits.push(Fit { beat: hit.beat, time, factor: factor_for(written, from, time, hit.line) })
    from = time
  }

  fits
}

// Returns how much faster to play music of this written length, so that it fills the time.
fn factor_for(written: Fraction, from: Fraction, to: Fraction, line: Int) -> Fraction {
  allowed = to.minus(from) else fail Unmet { line, is_early: true }
  if allowed.is_zero() { fail Unmet { line, is_early: true } }
  factor = written.over(allowed)
  if factor.compare(Fraction(2)) > 0 { fail Unmet { line, is_early: true } }
  if factor.compare(Fraction(1, 2)) < 0 { fail Unmet { line, is_early: false } }
  factor
}
