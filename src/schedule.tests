import ./fraction { Fraction }

fn schedule_for(text: Str) -> Schedule { Schedule(sheet.parse(text), Fraction(24)) }

test "a long streamer that lands later can set off first" {
  streamers = schedule_for("1 tempo 240\n5 streamer 1s\n6 streamer 3s").streamers
  expect streamers.map(it => (it.landing.line, it.flight.first, it.flight.last, it.lane.index))
    == [(3, 48, 120, 0), (2, 72, 96, 1)]
}

test "a streamer may be under way when the reel begins" {
  expect schedule_for("1 tempo 240\n2 streamer").streamers[0].flight
    == Flight { first: -24, last: 24 }
}

test "identical cues are all kept" {
  schedule = schedule_for("1 tempo 60\n2 streamer\n2 streamer\n2 flash\n2 flash")
  expect schedule.streamers.map(it => it.lane.index) == [0, 1]
  expect schedule.flashes.size == 2
}

expect schedule_for("1 tempo 60\n999999999 flash") fails OutOfReach { line: 2 }
expect schedule_for("1 tempo 60\n2 streamer 99999999999999999999s") fails OutOfReach { line: 2 }
