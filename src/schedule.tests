import ./fraction { Fraction }

fn schedule_for(text: Str) -> Schedule { Schedule(sheet.parse(text), Fraction(24)) }

test "a long streamer that lands later can set off first" {
  streamers = schedule_for("1 tempo 240\n5 streamer 1s\n6 streamer 3s").streamers
  expect streamers.map(it => (it.landing.line, it.flight.first, it.flight.last, it.lane.index))
    == [(3, 48, 120, 0), (2, 72, 96, 1)]
}

test "a streamer may be under way when the reel begins" {
  expect schedule_for("1 tempo 240\n2 streamer").streamers[0].flight
    == Flight { first: -24, last: 24 }
}

test "identical cues are all kept" {
  schedule = schedule_for("1 tempo 60\n2 streamer\n2 streamer\n2 flash\n2 flash")
  expect schedule.streamers.map(it => it.lane.index) == [0, 1]
  expect schedule.flashes.size == 2
}

expect schedule_for("1 tempo 60\n999999999 flash") fails OutOfReach { line: 2 }
expect schedule_for("1 tempo 60\n2 streamer 99999999999999999999s") fails OutOfReach { line: 2 }

// A beat is 24 frames, so all of these land on frame 48, and are in the order of their lanes.
const arrivals: List<Text> = [
  "1:2.99 streamer",
  "1:2.995 streamer",
  "00:00:02:00 streamer",
  "1:3.01 streamer",
  "1:3.02 streamer",
]

test "streamers that set off together take lanes by exact arrival" {
  (first, second) = (each(0..5), each(0..5))
  text = "reel 00:00:00:00\n1 tempo 60\n{arrivals[first]}\n{arrivals[second]}"
  expect schedule_for(text).streamers.map(it => (it.landing.line, it.flight.first, it.lane.index))
    == if first <= second { [(3, 0, 0), (4, 0, 1)] } else { [(4, 0, 0), (3, 0, 1)] }
}

test "a locked streamer and one that's exactly on its frame take lanes by line" {
  pair = "00:00:02:00 streamer\n1:3 streamer\n"
  streamers = schedule_for("reel 00:00:00:00\n1 tempo 60\n{pair}{pair}").streamers
  expect streamers.map(it => (it.landing.line, it.lane.index)) == [(3, 0), (4, 1), (5, 2), (6, 3)]
}
