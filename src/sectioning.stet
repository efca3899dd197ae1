// Cuts a sheet's music into sections, in each of which time passes steadily.
import ./film_time
import ./fraction { Fraction }
import ./rates { Rate }
import ./ratio
import ./sheet { Sheet }
import ./tempo_map { TempoMap }

// A stretch of music with one tempo, one meter and no hit inside it, which lasts until the next.
// Either all of it is under one fermata, or none of it is held.
pub data Section {
  beat: Fraction,
  written_tempo: Fraction,  // Whole notes a minute, before fitting.
  written_pace: Fraction,   // A pace is frames a beat. This one is before fitting too.
  is_held: Bool,            // If so, its pace is the fermata's length, and is never fitted.
  next_hit: Size,           // An index, which is past the end after the last hit.
}

pub fn Section.beats_until(self, beat: Fraction) -> Fraction {
  beat.minus(@beat) else panic("the beat is in this section")
}

// A change of meter starts a section too, since the tempo carries on in the same notes while the
// beat may become another.
pub fn sections_of(music: Sheet, rate: Rate) -> List<Section> {
  spec map = tempo_map.of(music, rate.value())
  claim follows(result, map)

  (tempos, runs) = (music.tempos, music.meters.runs)
  tempo_beats = tempos.map(tempo => tempo.beat)
  run_beats = runs.map(run => Fraction(run.first_beat))
  hit_beats = music.hits.map(hit => hit.beat)
  held_beats = music.fermatas.map(fermata => Fraction(fermata.beat))
  releases = music.fermatas.map(fermata => Fraction(fermata.beat + 1))
  changes = tempo_beats + run_beats + hit_beats + held_beats + releases
  prove changes.map(beat => beat.value()) == map.changes()
  prove fraction.are_in_order(tempo_beats) and fraction.are_in_order(run_beats)
  prove changes[0].value() == ratio.whole(0)
  var beats = copy changes
  fraction.sort_by(edit beats, beat => beat)
  proof permutation_map(beats, changes, beat => beat.value())
  prove beats.size > 0 and beats[0].value() == ratio.whole(0)

  frames_per_minute = rate.times(Fraction(60))
  var sections = List<Section>()
  for at, beat in beats {
    invariant sections.size == at
    invariant every i in 0..at {
      sections[i].beat.value() == beats[i].value()
        and sections[i].written_pace.value() == map.written_pace(beats[i].value())
        and sections[i].is_held == map.is_held(beats[i].value())
        and sections[i].next_hit == map.next_hit(beats[i].value())
    }

    (tempo, run) = (last_up_to(tempo_beats, beat), last_up_to(run_beats, beat))
    next_hit = last_up_to(hit_beats, beat) + 1
    proof tempo_map.next_hit_is(map, beat.value(), next_hit)
    proof tempo_map.last_settings_apply(map, beat.value(), tempo, run)
    written_tempo = tempos[tempo].whole_notes_per_minute
    fermata = last_up_to(held_beats, beat)
    proof tempo_map.last_hold_applies(map, beat.value(), fermata)
    is_held = fermata >= 0 and beat.compare(releases[fermata]) < 0
    written_pace = if is_held {
      film_time.frames_in(music.fermatas[fermata].length, rate)
    } else {
      frames_per_minute.over(written_tempo.times(Fraction(runs[run].meter.unit)))
    }

    sections.push(Section { beat, written_tempo, written_pace, is_held, next_hit })
  }

  // The sections begin at just the map's changes.
  prove sections.map(section => section.beat.value()) == beats.map(beat => beat.value())
  prove every section in sections { map.changes().has(section.beat.value()) }
  prove every change in map.changes() {
    any section in sections { section.beat.value() == change }
  }

  sections
}

// Returns the index of the last of `beats` that isn't after `limit`, or -1. A proof can't follow
// `compare` through `partition_point`, for the reason given at `fraction.sort_by`.
fn last_up_to(beats: [Fraction], limit: Fraction) -> Int {
  proved require fraction.are_in_order(beats)
  claim -1 <= result < beats.size
  claim every i in 0..beats.size { limit.value().is_below(beats[i].value()) == (i > result) }

  var low = 0, high = beats.size
  while low < high {
    invariant every i in 0..low { not limit.value().is_below(beats[i].value()) }
    invariant every i in high..beats.size { limit.value().is_below(beats[i].value()) }

    middle = (low + high) / 2
    if limit.compare(beats[middle]) < 0 { high = middle } else { low = middle + 1 }
  }

  low - 1
}

// Whether there's a section for each of the map's changes, in order and at the map's pace.
pub spec fn follows(sections: [Section], map: TempoMap) -> Bool {
  sections.size > 0
    and sections[0].beat.value() == ratio.whole(0)
    and sections.sorted((a, b) => a.beat.value().is_below(b.beat.value()))
    and (every change in map.changes() {
      any section in sections { section.beat.value() == change }
    })
    and every section in sections {
      map.changes().has(section.beat.value())
        and section.written_pace.value() == map.written_pace(section.beat.value())
        and section.is_held == map.is_held(section.beat.value())
        and section.next_hit == map.next_hit(section.beat.value())
    }
}
