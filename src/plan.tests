import ./fraction { Fraction }
import ./timecode

const film = Fraction(24_000, 1001)

fn plan_of(text: Str, rate: Rate = Fraction(24)) -> Text { report(sheet.parse(text), rate) }

test "ten minutes of timecode is 14 frames more than 600s" {
  expect plan_of("start 01:10:00:00\n1 tempo 120\n1 flash\n3 streamer\nreel 01:00:00:00", film)
    == """
      place        frame  timecode     cue
      1            14400  01:10:00:00  flash
      3            14496  01:10:04:00  white streamer from frame 14448, in lane 1 of 1

      """
  expect plan_of("start 600s\n1 tempo 120\n1 flash\nreel 01:00:00:00", film) == """
    place        frame  timecode     cue
    1            14386  01:09:59:10  flash

    """
}

test "a rate that has no timecode is refused only with a `reel` line" {
  expect plan_of("1 tempo 120", Fraction(120)) succeeds
  expect plan_of("1 tempo 120\nreel 01:00:00:00", Fraction(120)) fails timecode.Error {
    line: 2,
    mistake: :unfit_rate,
  }
}

expect plan_of("1 tempo 120\nstart 00:59:59:23\nreel 01:00:00:00") fails timecode.Error {
  line: 2,
  mistake: :before_reel,
}
