type EarlyBar = Int where 1 <= it <= 12
type FewBeats = Int where 1 <= it <= 7

test "it counts as a conductor would, a beat at a time" (written: List<(EarlyBar, FewBeats)>) {
  var changes = Map<Int, Meter>()
  for (bar, beats) in written { changes[bar] = Meter { beats, unit: 8 } }
  meters = Meters(changes)

  var meter = Meter { beats: 4, unit: 4 }, beats_so_far = 0
  for bar in 1..=15 {
    meter = changes.get(bar) else meter
    expect meters.run_of(bar).meter == meter
    expect meters.run_of(bar).beats_before(bar) == beats_so_far
    for beat in 1..=meter.beats {
      expect meters.count_of_int(beats_so_far) == Count { bar, beat }
      expect meters.count_of_nat(Nat.from_u64(u64(beats_so_far))) == (Nat.from_u64(u64(bar)), beat)
      beats_so_far += 1
    }
  }
}

test "counting stops after the last bar" {
  meters = Meters(Map())
  expect meters.count_of_int(4 * last_bar - 1) == Count { bar: last_bar, beat: 4 }
  expect meters.count_of_int(4 * last_bar) is none
  expect meters.count_of_int(Int.max_value()) is none
}
