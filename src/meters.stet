// Converts between bars and a running count of beats, across changes of meter.
//
// A beat is the note that the meter's lower number names, so a bar of 6/8 has six. Bars and the
// beats within them count from 1, as musicians do, and the running count from 0.
import big { Nat }
import ./fraction

pub const last_bar = 1_000_000_000

pub type Bar = Int where 1 <= it <= last_bar
pub type MeterNumber = Int where 1 <= it <= 9999
pub data Meter { beats: MeterNumber, unit: MeterNumber }
pub data Count { bar: Bar, beat: Int }

// A run of bars in one meter, which lasts until the next run.
pub data Run { first_bar: Bar, first_beat: Int, meter: Meter }

pub type Meters { pub readonly runs: List<Run> }
  claim @runs.size > 0 and @runs[0].first_bar == 1 and @runs[0].first_beat == 0
  claim every run in @runs { run.first_beat >= run.first_bar - 1 }
  claim every i in 1..@runs.size {
    @runs[i].first_beat == @runs[i - 1].downbeat(@runs[i].first_bar)
  }
  claim every j in 0..@runs.size {
    every i in 0..j {
      @runs[i].first_bar < @runs[j].first_bar and @runs[i].first_beat < @runs[j].first_beat
    }
  }

spec fn Run.downbeat(self, bar: Int) -> Int { @first_beat + (bar - @first_bar) * @meter.beats }

// Whether `count` is a beat that its bar has, and is this many beats into the music.
pub spec fn Meters.names(self, count: Count, beat: Int) -> Bool {
  any i, run in @runs {
    run.first_bar <= count.bar
      and (i + 1 == @runs.size or count.bar < @runs[i + 1].first_bar)
      and 1 <= count.beat <= run.meter.beats
      and run.downbeat(count.bar) + count.beat - 1 == beat
  }
}

// The music is in 4/4 until the first change.
pub fn Meters.new(changes: Map<Int, Meter>) -> Meters {
  opening = changes.get(1) else Meter { beats: 4, unit: 4 }
  var runs: List<Run> = [Run { first_bar: 1, first_beat: 0, meter: opening }]
  bars = changes.keys().sorted()
  prove every j in 0..bars.size {
    every i in 0..j { bars[i] < bars[j] }
  }

  for at, bar in bars {
    invariant runs.size == 1 or (at > 0 and runs[runs.size - 1].first_bar <= bars[at - 1])

    if bar == 1 { continue }
    first_beat = runs[runs.size - 1].beats_before(bar)
    runs.push(Run { first_bar: bar, first_beat, meter: changes[bar] })
  }

  Meters { runs }
}

pub fn Meters.run_of(self, bar: Bar) -> Run {
  @runs[@runs.partition_point(run => run.first_bar <= bar) - 1]
}

// Returns how many beats the music has before this bar, which is in the run or just after it.
pub fn Run.beats_before(self, bar: Bar) -> Int { @first_beat + (bar - @first_bar) * @meter.beats }

// Returns the bar and beat that a conductor would call this beat, or none past the last bar.
pub fn Meters.count_of_int(self, beat: Int) -> Count? {
  require beat >= 0
  claim if result is some(count) { @names(count, beat) } else { beat >= last_bar }

  run = @runs[@runs.partition_point(each_run => each_run.first_beat <= beat) - 1]
  (bars, beats) =
    ((beat - run.first_beat) / run.meter.beats, (beat - run.first_beat) % run.meter.beats)
  if bars > last_bar - run.first_bar { return none }
  Count { bar: run.first_bar + bars, beat: beats + 1 }
}

// As `count_of_int`, for a beat of any size, so it has no last bar. Returns the bar and the beat.
pub fn Meters.count_of_nat(self, beat: Nat) -> (Nat, Int) {
  run = @runs[@runs.partition_point(it => Nat.from_u64(u64(it.first_beat)).compare(beat) <= 0) - 1]
  in_run = beat.checked_sub(Nat.from_u64(u64(run.first_beat))) else panic("the run has begun")
  (bars, beats) = fraction.split(in_run, run.meter.beats)
  (bars.add(Nat.from_u64(u64(run.first_bar))), beats + 1)
}
