const film = Fraction(24_000, 1001)

fn playhead_for(text: Str, rate: Rate) -> Playhead { Playhead(sheet.parse(text), rate) }

fn Playhead.frame_of(edit self, beat: Fraction) -> Int? { @time_of(beat).nearest_int() }

test "120 beats a minute at 23.976 frames a second" {
  var playhead = playhead_for("1 tempo 120", film)
  expect playhead.frame_of(Fraction(1)) == 12    // 11.988
  expect playhead.frame_of(Fraction(41)) == 492  // 491.508
  expect playhead.frame_of(Fraction(42)) == 503  // 503.497
  expect playhead.frame_of(Fraction(1_001_000_000_000)) == 12_000_000_000_000
}

test "a beat halfway between two frames goes to the later" {
  var playhead = playhead_for("1 tempo 120", Fraction(25))
  expect playhead.frame_of(Fraction(1)) == 13
  expect playhead.beats_reached(12).compare(Fraction(1)) == 0
}

test "a start between frames isn't rounded first" {
  var playhead = playhead_for("start 0.4f\n1 tempo 600", Fraction(24))
  expect playhead.frame_of(Fraction(0)) == 0
  expect playhead.frame_of(Fraction(1)) == 3  // 0.4 + 2.4
}

test "a quarter note keeps its length when the meter changes" {
  var playhead = playhead_for("1 tempo 60\n2 meter 6/8\n3 tempo 3/8=60", Fraction(24))
  expect playhead.frame_of(Fraction(4 + 6)) == 4 * 24 + 6 * 12
  expect playhead.frame_of(Fraction(4 + 6 + 3)) == 4 * 24 + 6 * 12 + 24
}

test "a held beat's places are spread evenly, and then the music goes on in tempo" {
  var playhead = playhead_for("1 tempo 120\n1:2 fermata 3s", Fraction(24))
  for (halves, frame) in [(1, 6), (2, 12), (3, 48), (4, 84), (6, 96)] {
    expect playhead.time_of(Fraction(halves, 2)).compare(Fraction(frame)) == 0
    expect playhead.beat_at(Fraction(frame))?.compare(Fraction(halves, 2)) == 0
  }
}

test "a tempo that's set under a fermata is heard from the next beat that isn't held" {
  place = each("1:2", "1:2.5", "1:3", "1:3.5")
  text = "1 tempo 120\n1:2 fermata 1s\n1:3 fermata 2f\n{place} tempo 30"
  var playhead = playhead_for(text, Fraction(24))
  expect [1, 2, 3, 4].map(beat => playhead.frame_of(Fraction(beat))) == [12, 36, 38, 86]
}

test "a frame too far off to count" {
  var playhead = playhead_for("1 tempo 0.00000000000000000001", film)
  expect playhead.frame_of(Fraction(1)) is none
}

// Bar n of these lasts 1/n - 1/(n + 1) of 1,000 frames, so the first 399 last exactly 997.5. The
// least error would round that the wrong way.
test "hundreds of tempos add up to an exact tie" {
  var text = ""
  for n in 1..=400 { text.add("{n} tempo {24 * 60 * 4 * n * (n + 1)}/1000\n") }
  var playhead = playhead_for(text, Fraction(24))
  expect playhead.frame_of(Fraction(4 * 399)) == 998
  expect playhead.beats_reached(997).compare(Fraction(4 * 399)) == 0
}

table Marking | quarters: Int {
  largo       | 48
  andante     | 77
  moderato    | 104
  allegro     | 120
}

type Beats = Int where 1 <= it <= 5
type Start = Int where 0 <= it <= 50

data WrittenBar {
  beats: Beats,
  is_in_eighths: Bool,
  new_marking: Marking?,
  marking_on_last_beat: Bool,
}

// The model lives through the music a beat at a time, in ticks that divide every beat evenly.
test "both directions match a plain model" (bars: List<WrittenBar>, start: Start, is_pal: Bool) {
  (frames, seconds) = if is_pal { (25, 1) } else { (24_000, 1001) }
  ticks_per_frame = seconds * 48 * 77 * 104 * 120

  var text = "start {start}f\n1 tempo 120\n", quarters = 120, ticks = start * ticks_per_frame
  var expected = List<Int>()
  for index, bar in bars.first_items(8) {
    text.add("{index + 1} meter {bar.beats}/{if bar.is_in_eighths { 8 } else { 4 }}\n")
    for beat in 1..=bar.beats {
      is_due = beat == if bar.marking_on_last_beat { bar.beats } else { 1 }
      if is_due and not expected.is_empty() and bar.new_marking is some(marking) {
        text.add("{index + 1}:{beat} tempo {marking.quarters}\n")
        quarters = marking.quarters
      }

      is_nearer_next = 2 * (ticks % ticks_per_frame) >= ticks_per_frame
      expected.push(ticks / ticks_per_frame + Int(is_nearer_next))
      ticks += ticks_per_frame / seconds * frames * (if bar.is_in_eighths { 30 } else { 60 })
        / quarters
    }
  }

  var playhead = playhead_for(text, Fraction(frames, seconds))
  for beat, frame in expected { expect playhead.frame_of(Fraction(beat)) == frame }
  for beat, frame in reverse expected {
    expect playhead.beats_reached(frame).compare(Fraction(beat)) > 0
    if frame > 0 {
      expect playhead.beats_reached(frame - 1).compare(Fraction(beat)) <= 0
    }

    expect playhead.frame_of(Fraction(beat)) == frame
  }
}
