import ./fraction { Fraction }
import ./timecode

const film = Fraction(24_000, 1001)

fn plan_of(text: Str, rate: Rate = Fraction(24)) -> Text { report(sheet.parse(text), rate) }

test "ten minutes of timecode is 14 frames more than 600s" {
  expect plan_of("start 01:10:00:00\n1 tempo 120\n1 flash\n3 streamer\nreel 01:00:00:00", film)
    == """
      place        frame  timecode     cue
      1            14400  01:10:00:00  flash
      3            14496  01:10:04:00  white streamer from frame 14448, in lane 1 of 1

      """
  expect plan_of("start 600s\n1 tempo 120\n1 flash\nreel 01:00:00:00", film) == """
    place        frame  timecode     cue
    1            14386  01:09:59:10  flash

    """
}

test "a rate that has no timecode is refused only with a `reel` line" {
  expect plan_of("1 tempo 120", Fraction(120)) succeeds
  expect plan_of("1 tempo 120\nreel 01:00:00:00", Fraction(120)) fails timecode.Error {
    line: 2,
    mistake: :unfit_rate,
  }
}

expect plan_of("1 tempo 120\nstart 00:59:59:23\nreel 01:00:00:00") fails timecode.Error {
  line: 2,
  mistake: :before_reel,
}

test "locked cues have a place in the music, and share the lanes" {
  text = """
    reel 01:00:00:00
    start 01:10:00:00
    1 tempo 120
    3 streamer red
    01:10:04:18 streamer 1s green
    01:09:59:23 flash
    01:10:02:00 flash
    2 flash
    """
  expected = """
    place        frame  timecode     cue
    -            14399  01:09:59:23  flash
    2:1.00       14448  01:10:02:00  flash
    2            14448  01:10:02:00  flash
    3            14496  01:10:04:00  red streamer from frame 14448, in lane 1 of 2
    3:2.50       14514  01:10:04:18  green streamer from frame 14490, in lane 2 of 2

    """
  expect plan_of(text, film) == expected
}

test "drop-frame, with the `reel` line last" {
  text = """
    01:10:00;00 flash
    01:01:00;02 flash
    01:00:59;29 flash
    start 01:00:00;00
    1 tempo 60
    16 flash
    reel 00:59:58;00
    """
  expected = """
    place        frame  timecode     cue
    16            1858  01:00:59;28  flash
    16:1.02       1859  01:00:59;29  flash
    16:1.06       1860  01:01:00;02  flash
    150:4.99     18042  01:10:00;00  flash

    """
  expect plan_of(text, Fraction(30_000, 1001)) == expected
}

test "a locked cue has a place on the music's first frame, after its end, and past its last bar" {
  cues = "reel 00:00:00:00\nstart 1f\n2 meter 7/8\n2 end\n00:00:00:01 flash\n00:00:10:00 flash\n"
  expect places_in(plan_of(cues + "1 tempo 60")) == ["1:1.00", "3:5.91"]
  expect places_in(plan_of(cues + "1 tempo 1008000000000000000000000"))
    == ["1:1.00", "47800000000000000000000:7.00"]
}

fn places_in(plan: Str) -> List<Text> { plan.lines()[1..].map(row => copy row.cut(' ').0) }

test "a skipped label is refused" {
  text = "reel 01:00:00;00\n1 tempo 120\n01:01:00;04 flash\n01:02:00;03 flash\n"
  expect plan_of(text, Fraction(60_000, 1001)) fails timecode.Error { line: 4, mistake: :dropped }
}

test "of several wrong timecodes, the earliest line's is named" {
  text = "reel 01:00:00;00\n1 tempo 120\n01:00:05:00 flash\nstart 00:00:00;00"
  expect plan_of(text, Fraction(30_000, 1001)) fails timecode.Error {
    line: 3,
    mistake: :other_separator,
  }
}

test "with a hit, tempos and hits have rows with the tempo that's played" {
  text = """
    reel 02:00:00:00
    start 02:00:01:00
    1 tempo 120
    3 tempo 60
    4 hit 02:00:11:00
    5 meter 6/8
    6 hit 02:00:16:06
    2 flash
    4 streamer
    5:4 flash
    7 flash
    02:00:07:00 flash
    """
  expected = """
    place        frame  timecode     cue
    1               24  02:00:01:00  tempo 96.000
    2               84  02:00:03:12  flash
    3              144  02:00:06:00  tempo 48.000
    3:1.80         168  02:00:07:00  flash
    4              264  02:00:11:00  hit, then tempo 80.000
    4              264  02:00:11:00  white streamer from frame 216, in lane 1 of 1
    5:4            363  02:00:15:03  flash
    6              390  02:00:16:06  hit, then tempo 60.000
    7              462  02:00:19:06  flash

    """
  expect plan_of(text) == expected
}

test "hits in frames and seconds, and a tempo at a hit's place" {
  text = """
    1 tempo 120
    2 hit 24f
    3 hit 5s
    4 hit 170.5f
    4 tempo 3/8=60
    3:3 flash
    5 flash
    """
  expected = """
    place        frame  cue
    1                0  tempo 240.000
    2               24  hit, then tempo 60.000
    3              120  hit, then tempo 114.059
    3:3            145  flash
    4              171  hit, then tempo 90.000
    4              171  tempo 90.000
    5              235  flash

    """
  expect plan_of(text) == expected
}

test "a tempo's half rounds up, and its row may be any distance away" {
  text =
    "1 tempo 60\n2 hit 4s\n2:1.0 tempo 59.9995\n2:2 tempo 0.00000000000000000001\n2:3 tempo 0.0005"
  expect plan_of(text) == """
    place        frame  cue
    1                0  tempo 60.000
    2               96  hit, then tempo 60.000
    2:1.0           96  tempo 60.000
    2:2            120  tempo 0.000
    2:3        144000000000000000000120  tempo 0.001

    """
}

test "a fermata has a row, which gives the next beat's frame" {
  text = """
    1 tempo 120
    2:3 flash
    2:3 fermata 3s
    2:4 streamer 1s red
    3 flash
    """
  expected = """
    place        frame  cue
    2:3             72  flash
    2:3             72  fermata until frame 144
    2:4            144  red streamer from frame 120, in lane 1 of 1
    3              156  flash

    """
  expect plan_of(text) == expected
}

test "a fermata in 6/8 holds an eighth note, and a locked cue has its place inside it" {
  text = """
    reel 01:00:00:00
    1:6 fermata 48f
    1 meter 6/8
    1 tempo 3/8=60
    1:6.5 flash
    01:00:02:04 flash
    2 streamer
    """
  expected = """
    place        frame  timecode     cue
    1:6             40  01:00:01:16  fermata until frame 88
    1:6.25          52  01:00:02:04  flash
    1:6.5           64  01:00:02:16  flash
    2               88  01:00:03:16  white streamer from frame 40, in lane 1 of 1

    """
  expect plan_of(text, film) == expected
}

test "fermatas' lengths aren't rounded, and may be shorter than the beat" {
  text = """
    1 tempo 120
    1 fermata 10.4f
    1:2 fermata 10.4f
    1:3 fermata 0.7f
    2 flash
    """
  expected = """
    place        frame  cue
    1                0  fermata until frame 10
    1:2             10  fermata until frame 21
    1:3             21  fermata until frame 22
    2               34  flash

    """
  expect plan_of(text) == expected
}

test "a tempo that's set inside a held beat is heard after it" {
  text = """
    start 1s
    1 tempo 150
    1:4 fermata 2s
    1:4.5 tempo 60
    1:4.8 flash
    2 flash
    2:2 flash
    """
  expected = """
    place        frame  cue
    1:4             55  fermata until frame 105
    1:4.8           95  flash
    2              105  flash
    2:2            130  flash

    """
  expect plan_of(text, Fraction(25)) == expected
}

test "a row on a held beat gives the tempo that's heard when the music goes on" {
  text = """
    1 tempo 120
    1:4 fermata 2s
    1:4 tempo 60
    1:4.5 hit 54f
    2 fermata 1s
    2:2 hit 102f
    3 hit 198f
    """
  expected = """
    place        frame  cue
    1                0  tempo 144.000
    1:4             30  fermata until frame 78
    1:4             30  tempo 45.000
    1:4.5           54  hit, then tempo 45.000
    2               78  fermata until frame 102
    2:2            102  hit, then tempo 45.000
    3              198  hit, then tempo 60.000

    """
  expect plan_of(text) == expected
}

test "a fermata may be any distance away, and as long" {
  text = """
    1 tempo 120
    1000000000:4.0 fermata 100000000000000000000f
    """
  expected = """
    place        frame  cue
    1000000000:4.0 47999999988  fermata until frame 100000000047999999988

    """
  expect plan_of(text) == expected
}
