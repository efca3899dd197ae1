// What a tempo map means, for claims. None of this is compiled.
//
// It's written from the sheet alone, and shares nothing with playhead.stet, which is proved to
// agree with it. Time is in frames, with frame n shown at time n. A pace is a beat's length in
// frames.
import ./meters { Run }
import ./ratio { Ratio, whole }
import ./sheet { Sheet, Span, Tempo, Time }
import ./timecode { Stamp }

// A beat, and the time that's named for it.
pub spec data Target { beat: Ratio, time: Ratio }

// A whole beat that has a fermata, and how long it lasts.
pub spec data Hold { beat: Int, length: Ratio }

pub spec data TempoMap {
  start: Ratio,
  tempos: List<Tempo>,
  runs: List<Run>,
  holds: List<Hold>,
  hits: List<Target>,
  rate: Ratio,
}

pub spec fn of(music: Sheet, rate: Ratio) -> TempoMap {
  TempoMap {
    start: time_in(music.start, music.reel, rate),
    tempos: music.tempos,
    runs: music.meters.runs,
    holds: music.fermatas.map(it => Hold { beat: it.beat, length: frames_in(it.length, rate) }),
    hits: music.hits.map(hit => Target {
      beat: hit.beat.value(),
      time: time_in(hit.time, music.reel, rate),
    }),
    rate,
  }
}

// The frame that a beat belongs on.
pub spec fn TempoMap.frame_of(self, beat: Ratio) -> Int { @time_of(beat).nearest() }

// A beat sounds at the time of the last change before it, plus the beats since then.
pub spec fn TempoMap.time_of(self, beat: Ratio) -> Ratio {
  opaque

  decreases count_below(@changes(), beat)

  change = greatest_below(@changes(), beat) else return @start
  proof fewer_are_below(@changes(), change, beat)
  @time_of(change).plus(beat.minus(change).times(@pace(change)))
}

// The beats at which the tempo or the meter is set, a hit splits a tempo, or a held beat begins or
// ends.
pub spec fn TempoMap.changes(self) -> [Ratio] {
  opaque
  @tempos.map(tempo => tempo.beat.value())
    + @runs.map(run => whole(run.first_beat))
    + @hits.map(hit => hit.beat)
    + @holds.map(hold => whole(hold.beat))
    + @holds.map(hold => whole(hold.beat + 1))
}

// The length of a beat as it's played, with its tempo multiplied by the next hit's factor. A held
// beat has no tempo to multiply.
pub spec fn TempoMap.pace(self, beat: Ratio) -> Ratio {
  opaque
  next = @next_hit(beat)
  if @is_held(beat) or next == @hits.size { return @written_pace(beat) }
  @written_pace(beat).over(@factor(next))
}

// The fermata that this place is on, or inside.
pub spec fn TempoMap.hold_at(self, beat: Ratio) -> Hold? {
  opaque
  @holds.first_where(hold => hold.covers(beat))
}

pub spec fn Hold.covers(self, place: Ratio) -> Bool {
  not place.is_below(whole(@beat)) and place.is_below(whole(@beat + 1))
}

pub spec fn TempoMap.is_held(self, beat: Ratio) -> Bool { @hold_at(beat) is not none }

// The index of the first hit after this beat, or the number of hits if there's none.
pub spec fn TempoMap.next_hit(self, beat: Ratio) -> Int {
  opaque

  claim 0 <= result <= @hits.size

  @hits.find_where(hit => beat.is_below(hit.beat)) else @hits.size
}

// The previous hit, or the music's start.
pub spec fn TempoMap.before_hit(self, index: Int) -> Target {
  @hits.get(index - 1) else Target { beat: whole(0), time: @start }
}

// The factor by which the beats in tempo up to a hit fill the time that the held ones leave them.
pub spec fn TempoMap.factor(self, index: Int) -> Ratio {
  opaque
  (from, some(to)) = (@before_hit(index), @hits.get(index)) else return whole(0)
  earliest = from.time.plus(@written_length(from.beat, to.beat, held: true))
  factor_to_fill(@written_length(from.beat, to.beat, held: false), earliest, to.time)
}

// How long some music would take, over how long it has. That's 0 if it has no time at all, unless
// it needs none.
pub spec fn factor_to_fill(length: Ratio, from: Ratio, to: Ratio) -> Ratio {
  if length == whole(0) and from == to { whole(1) } else { length.over(to.minus(from)) }
}

pub spec fn TempoMap.can_meet(self, index: Int) -> Bool {
  not @factor(index).is_below(ratio.of(1, 2)) and not whole(2).is_below(@factor(index))
}

// How long the held beats, or else the others, would take from a change to a later beat, if there
// were no hits.
pub spec fn TempoMap.written_length(self, from: Ratio, to: Ratio, held: Bool) -> Ratio {
  opaque

  decreases count_below(@changes(), to)

  if not from.is_below(to) { return whole(0) }
  change = greatest_below(@changes(), to) else return whole(0)
  proof fewer_are_below(@changes(), change, to)
  before = @written_length(from, change, held)
  if @is_held(change) != held { return before }
  before.plus(to.minus(change).times(@written_pace(change)))
}

// The length of a beat before it's fitted to a hit.
pub spec fn TempoMap.written_pace(self, beat: Ratio) -> Ratio {
  opaque
  if @hold_at(beat) is some(hold) { hold.length } else { @usual_pace(beat) }
}

// The length of a beat, under the last tempo and meter that were set at or before this one.
pub spec fn TempoMap.usual_pace(self, beat: Ratio) -> Ratio {
  opaque
  tempo = @tempos.last_where(it => not beat.is_below(it.beat.value())) else return whole(0)
  run = @runs.last_where(it => not beat.is_below(whole(it.first_beat))) else return whole(0)
  pace_under(tempo, run, @rate)
}

pub spec fn pace_under(tempo: Tempo, run: Run, rate: Ratio) -> Ratio {
  rate.times(whole(60)).over(tempo.whole_notes_per_minute.value().times(whole(run.meter.unit)))
}

pub spec fn frames_in(span: Span, rate: Ratio) -> Ratio {
  match span {
    :seconds(seconds) => seconds.value().times(rate)
    :frames(frames) => frames.value()
  }
}

pub spec fn time_in(time: Time, reel: Stamp?, rate: Ratio) -> Ratio {
  match time {
    :after(span) => frames_in(span, rate)
    :at(label) => {
      first = reel else return whole(0)
      whole(timecode.frames_between(first.label, label, rate.nearest()))
    }
  }
}

// Whether the sheet can be played at this rate.
pub spec fn is_playable(music: Sheet, rate: Ratio) -> Bool {
  has_valid_timecodes(music, rate) and every i in 0..music.hits.size { of(music, rate).can_meet(i) }
}

pub spec fn has_valid_timecodes(music: Sheet, rate: Ratio) -> Bool {
  reel = music.reel else return true
  timecode.are_valid(reel, music.timecodes, rate.nearest())
}

spec fn greatest_below(beats: [Ratio], limit: Ratio) -> Ratio? {
  opaque

  claim if result is some(found) { beats.has(found) and found.is_below(limit) }
  claim every beat in beats {
    if beat.is_below(limit) { result is some(found) and not found.is_below(beat) }
  }

  last = try beats.last()
  rest = greatest_below(beats[..beats.size - 1], limit)
  if not last.is_below(limit) or (rest is some(other) and last.is_below(other)) {
    rest
  } else {
    last
  }
}

// ## What follows from it

pub proof fn begins_at_start(map: TempoMap) { claim map.time_of(whole(0)) == map.start }

pub proof fn last_settings_apply(map: TempoMap, beat: Ratio, tempo: Int, run: Int) {
  require 0 <= tempo < map.tempos.size, 0 <= run < map.runs.size
  require every i in 0..map.tempos.size { beat.is_below(map.tempos[i].beat.value()) == (i > tempo) }
  require every i in 0..map.runs.size { beat.is_below(whole(map.runs[i].first_beat)) == (i > run) }
  claim map.usual_pace(beat) == pace_under(map.tempos[tempo], map.runs[run], map.rate)
}

// Time passes steadily from one change until the next.
pub proof fn is_steady(map: TempoMap, change: Ratio, beat: Ratio) {
  require map.changes().has(change), not beat.is_below(change)
  require every other in map.changes() { not (change.is_below(other) and other.is_below(beat)) }
  claim map.time_of(beat) == map.time_of(change).plus(beat.minus(change).times(map.pace(change)))

  if beat == change {
    ratio.no_distance_takes_no_time(map.time_of(change), change, map.pace(change))
  }
}

// Whether the music has a tempo from its first beat, and no beat takes no time.
pub spec fn TempoMap.keeps_moving(self) -> Bool {
  opaque
  @changes().has(whole(0)) and every beat in @changes() { @pace(beat) != whole(0) }
}

pub proof fn sheets_keep_moving(music: Sheet, rate: Ratio) {
  require rate != whole(0), is_playable(music, rate)
  claim of(music, rate).keeps_moving()

  map = of(music, rate)
  prove every beat in map.changes() { map.pace(beat) != whole(0) } by {
    beats_take_time(music, rate, beat)
    next = map.next_hit(beat)
    if next < map.hits.size {
      ratio.stays_above_zero(map.written_pace(beat), map.factor(next))
    }
  }
}

proof fn beats_take_time(music: Sheet, rate: Ratio, beat: Ratio) {
  require rate != whole(0)
  claim of(music, rate).written_pace(beat) != whole(0)

  prove every fermata in music.fermatas { frames_in(fermata.length, rate) != whole(0) } by {
    if fermata.length is :seconds(seconds) { ratio.stays_above_zero(seconds.value(), rate) }
  }

  if music.tempos.last_where(it => not beat.is_below(it.beat.value())) is some(tempo)
      and music.meters.runs.last_where(it => not beat.is_below(whole(it.first_beat))) is some(run) {
    (notes, unit) = (tempo.whole_notes_per_minute.value(), whole(run.meter.unit))
    ratio.stays_above_zero(rate, whole(60))
    ratio.stays_above_zero(notes, unit)
    ratio.stays_above_zero(rate.times(whole(60)), notes.times(unit))
  }
}

// No change of tempo or meter can make a later beat sound before an earlier one, or with it.
pub proof fn time_moves_forward(map: TempoMap, earlier: Ratio, later: Ratio) {
  require map.keeps_moving(), earlier.is_below(later)
  decreases count_below(map.changes(), later)
  claim map.time_of(earlier).is_below(map.time_of(later))

  if greatest_below(map.changes(), later) is some(change) {
    near = if earlier.is_below(change) { change } else { earlier }
    is_steady(map, change, near)
    ratio.further_is_later(map.time_of(change), change, map.pace(change), near, later)
    if earlier.is_below(change) {
      // The induction steps back one change at a time.
      fewer_are_below(map.changes(), change, later)
      time_moves_forward(map, earlier, change)
    }
  }
}

pub proof fn time_keeps_order(map: TempoMap, a: Ratio, b: Ratio) {
  require map.keeps_moving()
  claim a.is_below(b) == map.time_of(a).is_below(map.time_of(b))

  if a.is_below(b) { time_moves_forward(map, a, b) }
}

pub proof fn frames_keep_order(map: TempoMap, earlier: Ratio, later: Ratio) {
  require map.keeps_moving(), not later.is_below(earlier)
  claim map.frame_of(earlier) <= map.frame_of(later)

  time_keeps_order(map, later, earlier)
  ratio.rounds_down_below_half(map.time_of(earlier), map.frame_of(later))
  ratio.rounds_down_below_half(map.time_of(later), map.frame_of(later))
}

// ## Fermatas

// Whether each held beat comes later in the music than the one before.
pub spec fn TempoMap.has_holds_in_order(self) -> Bool {
  every j in 0..@holds.size {
    @holds[j].beat >= 0 and every i in 0..j { @holds[i].beat < @holds[j].beat }
  }
}

// Whether each held beat lasts just its fermata's length, with the places inside it spread evenly.
pub spec fn TempoMap.keeps_holds(self) -> Bool {
  opaque
  every hold in @holds {
    @time_of(whole(hold.beat + 1)) == @time_of(whole(hold.beat)).plus(hold.length)
      and every beat: Ratio {
        if hold.covers(beat) { @is_spread_evenly(hold, beat) }
      }
  }
}

spec fn TempoMap.is_spread_evenly(self, hold: Hold, beat: Ratio) -> Bool {
  first = whole(hold.beat)
  @time_of(beat) == @time_of(first).plus(beat.minus(first).times(hold.length))
}

// No tempo or hit can change a held beat.
pub proof fn held_beats_last_as_written(map: TempoMap) {
  require map.has_holds_in_order()
  claim map.keeps_holds()

  prove every i, hold in map.holds {
    map.time_of(whole(hold.beat + 1)) == map.time_of(whole(hold.beat)).plus(hold.length)
  } by {
    is_steady_while_held(map, i, whole(hold.beat + 1))
    ratio.one_step_takes_its_pace(hold.beat, hold.length)
  }

  // The same induction covers each place inside the beat.
  prove every i, hold in map.holds {
    every beat: Ratio {
      if hold.covers(beat) { map.is_spread_evenly(hold, beat) }
    }
  } by {
    is_steady_while_held(map, i, beat)
  }
}

proof fn is_steady_while_held(map: TempoMap, index: Int, beat: Ratio) {
  require map.has_holds_in_order(), 0 <= index < map.holds.size

  spec hold = map.holds[index]
  spec first = whole(hold.beat)

  require not beat.is_below(first), not whole(hold.beat + 1).is_below(beat)
  decreases count_below(map.changes(), beat)

  claim map.is_spread_evenly(hold, beat)

  prove map.changes().has(first)
  if first.is_below(beat) and greatest_below(map.changes(), beat) is some(change) {
    fewer_are_below(map.changes(), change, beat)
    is_steady_while_held(map, index, change)
    last_hold_applies(map, change, index)
    ratio.distances_add_up(map.time_of(first), first, change, beat, hold.length)
  } else {
    ratio.no_distance_takes_no_time(map.time_of(first), first, hold.length)
  }
}

// Only the last fermata to have begun can still be held. `index` is -1 if none has.
pub proof fn last_hold_applies(map: TempoMap, beat: Ratio, index: Int) {
  require map.has_holds_in_order(), -1 <= index < map.holds.size
  require every i in 0..map.holds.size { beat.is_below(whole(map.holds[i].beat)) == (i > index) }
  claim if index >= 0 and map.holds[index].covers(beat) {
    map.hold_at(beat) == map.holds[index]
  } else {
    map.hold_at(beat) is none
  }
}

// ## Hits

// Whether each hit comes later in the music than the one before, or the start.
spec fn TempoMap.has_hits_in_order(self) -> Bool {
  @changes().has(whole(0)) and every j in 0..@hits.size {
    whole(0).is_below(@hits[j].beat) and every i in 0..j { @hits[i].beat.is_below(@hits[j].beat) }
  }
}

// Each hit's place sounds at exactly the time that it names.
pub proof fn hits_sound_on_time(music: Sheet, rate: Ratio) {
  require is_playable(music, rate)
  claim every i, hit in music.hits {
    of(music, rate).time_of(hit.beat.value()) == time_in(hit.time, music.reel, rate)
  } by {
    hit_is_met(of(music, rate), i)
  }
}

proof fn hit_is_met(map: TempoMap, index: Int) {
  require map.has_hits_in_order(), 0 <= index < map.hits.size
  require every i in 0..map.hits.size { map.can_meet(i) }
  decreases index
  claim map.time_of(map.hits[index].beat) == map.hits[index].time

  if index > 0 { hit_is_met(map, index - 1) } else { begins_at_start(map) }
  (from, to) = (map.before_hit(index), map.hits[index])
  is_scaled_up_to_hit(map, index, to.beat)
  in_tempo = map.written_length(from.beat, to.beat, held: false)
  earliest = from.time.plus(map.written_length(from.beat, to.beat, held: true))
  if in_tempo == whole(0) and earliest == to.time {
    ratio.nothing_stays_nothing(earliest, whole(1))
  } else {
    ratio.factor_fills_the_time(in_tempo, earliest, to.time)
  }
}

// From one hit to the next, all the beats in tempo are played faster than they're written by one
// factor, and the held ones as they're written.
proof fn is_scaled_up_to_hit(map: TempoMap, index: Int, beat: Ratio) {
  require map.has_hits_in_order(), 0 <= index < map.hits.size, map.factor(index) != whole(0)

  spec from = map.before_hit(index).beat

  require not beat.is_below(from), not map.hits[index].beat.is_below(beat)
  decreases count_below(map.changes(), beat)

  claim map.time_of(beat)
    == map.time_of(from)
      .plus(map.written_length(from, beat, held: true))
      .plus(map.written_length(from, beat, held: false).over(map.factor(index)))

  (begins, factor) = (map.time_of(from), map.factor(index))
  if from.is_below(beat) and greatest_below(map.changes(), beat) is some(change) {
    is_scaled_up_to_hit(map, index, change)
    next_hit_is(map, change, index)
    held = map.written_length(from, change, held: true)
    in_tempo = map.written_length(from, change, held: false)
    (distance, pace) = (beat.minus(change), map.written_pace(change))
    if map.is_held(change) {
      ratio.unscaled_parts_add_up(begins, held, in_tempo.over(factor), distance.times(pace))
    } else {
      ratio.scaled_parts_add_up(begins.plus(held), in_tempo, distance, pace, factor)
    }
  } else {
    ratio.zero_adds_nothing(begins)
    ratio.nothing_stays_nothing(begins, factor)
  }
}

pub proof fn next_hit_is(map: TempoMap, beat: Ratio, index: Int) {
  require 0 <= index <= map.hits.size
  require every i in 0..map.hits.size { beat.is_below(map.hits[i].beat) == (i >= index) }
  claim map.next_hit(beat) == index
}

// As `is_steady`, for the music as it's written.
pub proof fn is_steady_as_written(
  map: TempoMap,
  from: Ratio,
  change: Ratio,
  beat: Ratio,
  held: Bool,
) {
  require map.changes().has(change), not change.is_below(from), not beat.is_below(change)
  require every other in map.changes() { not (change.is_below(other) and other.is_below(beat)) }

  spec before = map.written_length(from, change, held)
  claim map.written_length(from, beat, held)
    == if map.is_held(change) == held {
      before.plus(beat.minus(change).times(map.written_pace(change)))
    } else {
      before
    }

  if beat == change {
    ratio.no_distance_takes_no_time(before, change, map.written_pace(change))
  }
}

spec fn count_below(beats: [Ratio], limit: Ratio) -> Int {
  beats.count(beat => beat.is_below(limit))
}

proof fn fewer_are_below(beats: [Ratio], lower: Ratio, higher: Ratio) {
  require lower.is_below(higher)
  claim count_below(beats, lower) + Int(beats.has(lower)) <= count_below(beats, higher)

  if beats.size > 0 { fewer_are_below(beats[..beats.size - 1], lower, higher) }
}
