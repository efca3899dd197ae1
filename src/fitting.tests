import ./playhead { Playhead }

fn playhead_for(text: Str) -> Playhead { Playhead(sheet.parse(text), Fraction(24)) }

fn Playhead.sounds_at(edit self, beat: Int, time: Fraction) -> Bool {
  @time_of(Fraction(beat)).compare(time) == 0
}

test "tempos keep their proportions up to a hit, and are as written after the last" {
  var head = playhead_for("start 1s\n1 tempo 120\n3 tempo 60\n4 hit 11s")
  for (beat, frame) in [(0, 24), (1, 39), (8, 144), (9, 174), (12, 264), (13, 288), (4, 84)] {
    expect head.sounds_at(beat, Fraction(frame))
  }
}

test "a hit between frames, inside a beat, isn't rounded" {
  var head = playhead_for("1 tempo 60\n1:2.5 hit 100/3f")
  expect head.sounds_at(1, Fraction(200, 9)) and head.sounds_at(2, Fraction(136, 3))
}

test "a factor may be just 1/2 or 2" {
  var head = playhead_for("1 tempo 120\n2 hit 24f\n3 hit 120f")
  expect head.sounds_at(2, Fraction(12)) and head.sounds_at(6, Fraction(72))
}

test "a hit that needs any other factor is refused" {
  (time, is_early) =
    each(("71.999f", true), ("48f", true), ("47f", true), ("0s", true), ("144.001f", false))
  _ = playhead_for("1 tempo 120\n2 hit 48f\n3 hit {time}") catch Unmet(unmet) {
    expect unmet == Unmet { line: 3, is_early }
    return
  }

  panic("the hit was accepted")
}

expect playhead_for("start 3s\n1 tempo 120\n2 hit 2s") fails Unmet { line: 3, is_early: true }

// The first in the music is named.
expect playhead_for("9 hit 999s\n3 hit 99s\n5 hit 1s\n1 tempo 120") fails Unmet { line: 2, .. }

test "a hit stretches only the beats that aren't held" {
  var head = playhead_for("1 tempo 120\n1:2 fermata 3s\n2 hit 117f\n2 fermata 1s")
  for (beat, frame) in [(1, 15), (2, 87), (3, 102), (4, 117), (5, 141), (6, 153)] {
    expect head.sounds_at(beat, Fraction(frame))
  }
}

test "a hit inside a held beat leaves it its length" {
  var head = playhead_for("1 tempo 120\n1:2 fermata 4s\n1:2.25 hit 32f\n2 hit 144f")
  for (beat, frame) in [(1, 8), (2, 104), (3, 124), (4, 144)] {
    expect head.sounds_at(beat, Fraction(frame))
  }
}

// The three beats in tempo take 36 frames as they're written, and the held one takes 240.
const long_hold = "1 tempo 120\n1:3 fermata 10s\n2 hit "

expect playhead_for(long_hold + each("258f", "312f")) succeeds

expect playhead_for(long_hold + each("257.999f", "240f", "2s")) fails Unmet {
  line: 3,
  is_early: true,
}

expect playhead_for(long_hold + "312.001f") fails Unmet { line: 3, is_early: false }

test "a hit with only held beats before it is met at just their own time" {
  text = "1 tempo 120\n2 hit 50f\n2 fermata 1s\n2:2 fermata 2s\n2:2.5 hit "
  var head = playhead_for(text + "98f")
  expect head.sounds_at(5, Fraction(74)) and head.sounds_at(7, Fraction(134))
  expect playhead_for(text + "97.999f") fails Unmet { line: 5, is_early: true }
  expect playhead_for(text + "98.001f") fails Unmet { line: 5, is_early: false }
}
