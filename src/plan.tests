import ./fraction { Fraction }
import ./timecode

const film = Fraction(24_000, 1001)

fn plan_of(text: Str, rate: Rate = Fraction(24)) -> Text { report(sheet.parse(text), rate) }

test "ten minutes of timecode is 14 frames more than 600s" {
  expect plan_of("start 01:10:00:00\n1 tempo 120\n1 flash\n3 streamer\nreel 01:00:00:00", film)
    == """
      place        frame  timecode     cue
      1            14400  01:10:00:00  flash
      3            14496  01:10:04:00  white streamer from frame 14448, in lane 1 of 1

      """
  expect plan_of("start 600s\n1 tempo 120\n1 flash\nreel 01:00:00:00", film) == """
    place        frame  timecode     cue
    1            14386  01:09:59:10  flash

    """
}

test "a rate that has no timecode is refused only with a `reel` line" {
  expect plan_of("1 tempo 120", Fraction(120)) succeeds
  expect plan_of("1 tempo 120\nreel 01:00:00:00", Fraction(120)) fails timecode.Error {
    line: 2,
    mistake: :unfit_rate,
  }
}

expect plan_of("1 tempo 120\nstart 00:59:59:23\nreel 01:00:00:00") fails timecode.Error {
  line: 2,
  mistake: :before_reel,
}

test "locked cues have a place in the music, and share the lanes" {
  text = """
    reel 01:00:00:00
    start 01:10:00:00
    1 tempo 120
    3 streamer red
    01:10:04:18 streamer 1s green
    01:09:59:23 flash
    01:10:02:00 flash
    2 flash
    """
  expected = """
    place        frame  timecode     cue
    -            14399  01:09:59:23  flash
    2:1.00       14448  01:10:02:00  flash
    2            14448  01:10:02:00  flash
    3            14496  01:10:04:00  red streamer from frame 14448, in lane 1 of 2
    3:2.50       14514  01:10:04:18  green streamer from frame 14490, in lane 2 of 2

    """
  expect plan_of(text, film) == expected
}

test "drop-frame, with the `reel` line last" {
  text = """
    01:10:00;00 flash
    01:01:00;02 flash
    01:00:59;29 flash
    start 01:00:00;00
    1 tempo 60
    16 flash
    reel 00:59:58;00
    """
  expected = """
    place        frame  timecode     cue
    16            1858  01:00:59;28  flash
    16:1.02       1859  01:00:59;29  flash
    16:1.06       1860  01:01:00;02  flash
    150:4.99     18042  01:10:00;00  flash

    """
  expect plan_of(text, Fraction(30_000, 1001)) == expected
}

test "a locked cue has a place on the music's first frame, after its end, and past its last bar" {
  cues = "reel 00:00:00:00\nstart 1f\n2 meter 7/8\n2 end\n00:00:00:01 flash\n00:00:10:00 flash\n"
  expect places_in(plan_of(cues + "1 tempo 60")) == ["1:1.00", "3:5.91"]
  expect places_in(plan_of(cues + "1 tempo 1008000000000000000000000"))
    == ["1:1.00", "47800000000000000000000:7.00"]
}

fn places_in(plan: Str) -> List<Text> { plan.lines()[1..].map(row => copy row.cut(' ').0) }

test "a skipped label is refused" {
  text = "reel 01:00:00;00\n1 tempo 120\n01:01:00;04 flash\n01:02:00;03 flash\n"
  expect plan_of(text, Fraction(60_000, 1001)) fails timecode.Error { line: 4, mistake: :dropped }
}

test "of several wrong timecodes, the earliest line's is named" {
  text = "reel 01:00:00;00\n1 tempo 120\n01:00:05:00 flash\nstart 00:00:00;00"
  expect plan_of(text, Fraction(30_000, 1001)) fails timecode.Error {
    line: 3,
    mistake: :other_separator,
  }
}
