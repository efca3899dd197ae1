// Reads a cue sheet: the tempo map and the cue points. README.md describes the format.
import ./fraction { Fraction }
import ./meters { Bar, Meter, MeterNumber, Meters }
import ./ratio
import ./timecode { Stamp, Timecode }

pub type Color = white | red | green | blue | yellow
pub type Span = seconds(Fraction) | frames(Fraction)
pub type Time = after(Span) | at(Timecode)  // A span counts from frame 0.
pub type Signal = streamer(length: Span, color: Color) | flash

// Here and below, `beat` is the number of beats since the music began. `place` is as it's written.
pub data Cue { line: Int, place: Text, beat: Fraction, signal: Signal }
pub data LockedCue { line: Int, label: Timecode, signal: Signal }
pub data Hit { line: Int, place: Text, beat: Fraction, time: Time }
pub data Tempo { line: Int, place: Text, beat: Fraction, whole_notes_per_minute: Fraction }
pub data Fermata { line: Int, place: Text, beat: Size, length: Span }

pub type Sheet {
  pub readonly reel: Stamp?,
  pub readonly timecodes: List<Stamp>,  // All the others, by line, to check once the rate is known.
  pub readonly start: Time,
  pub readonly meters: Meters,
  pub readonly tempos: List<Tempo>,
  pub readonly fermatas: List<Fermata>,
  pub readonly hits: List<Hit>,
  pub readonly cues: List<Cue>,
  pub readonly locked: List<LockedCue>,
  pub readonly end: Fraction?,
}
  // There's a tempo from beat 0 on, and the music never stands still.
  claim @tempos.size > 0 and @tempos[0].beat.value() == ratio.whole(0)
  claim every tempo in @tempos { tempo.whole_notes_per_minute.value() != ratio.whole(0) }
  // The tempos and the cues are in order of their beats.
  claim @tempos.sorted((a, b) => a.beat.value().is_below(b.beat.value()))
  claim @cues.sorted((a, b) => a.beat.value().is_below(b.beat.value()))
  // The fermatas are in order too, each on a beat of its own, and none takes no time.
  claim every j in 0..@fermatas.size {
    every i in 0..j { @fermatas[i].beat < @fermatas[j].beat }
  }
  claim every fermata in @fermatas { not fermata.length.is_zero() }
  // Each hit has some music between it and the one before, or the start.
  claim every j, hit in @hits {
    ratio.whole(0).is_below(hit.beat.value())
      and every earlier in @hits[..j] { earlier.beat.value().is_below(hit.beat.value()) }
  }

pub table Mistake  | message: Str {
  unknown_line     | "expected `reel` or `start`, or a place and then `meter`, `tempo`, `fermata`, `hit`, `streamer`, `flash` or `end`"
  bad_place        | "expected a place such as 12, 12:3 or 12:2.5, where bars and beats count from 1"
  locked_place     | "only a streamer or a flash can have a timecode for its place"
  no_such_beat     | "that bar doesn't have so many beats"
  bad_start        | "expected a start such as `start 2.5s`, `start 48f` or `start 01:00:02:12`"
  bad_reel         | "expected frame 0's timecode, such as `reel 01:00:00:00`"
  bad_timecode     | "expected HH:MM:SS:FF or HH:MM:SS;FF, with two digits in each part, and MM and SS below 60"
  no_reel          | "a timecode needs a line that gives frame 0's, such as `reel 01:00:00:00`"
  bad_meter        | "expected a meter such as `meter 3/4`"
  meter_inside_bar | "a meter can only change at the start of a bar"
  bad_tempo        | "expected a tempo above 0, such as `tempo 92.5` or `tempo 3/8=60`"
  ambiguous_note   | "write the note with a slash, as in `1/4=120` for quarter notes"
  note_for_count   | "that looks like a note or a meter: give the tempo in beats a minute, as in `tempo 120` or `tempo 3/8=80`"
  bad_fermata      | "expected a length above 0, such as `fermata 3s` or `fermata 72f`"
  fermata_off_beat | "a fermata can only be on a whole beat, such as 4 or 4:3"
  bad_hit          | "expected a time such as `hit 01:00:26:12`, `hit 26.5s` or `hit 636f`"
  hit_on_start     | "a hit can't be on the music's very start, which `start` sets"
  bad_streamer     | "expected a length such as 2s or 48f, and then white, red, green, blue or yellow"
  extra_words      | "there's more on this line than expected"
  repeated         | "an earlier line has already set this"
}

pub type Error = at_line(line: Int, Mistake) | no_opening_tempo

pub Error is Shown {
  fn text(self) -> Text {
    match self {
      :at_line(line, mistake) => "line {line}: {mistake.message}"
      :no_opening_tempo => "bar 1 needs a tempo, such as `1 tempo 120`"
    }
  }
}

// The lines may come in any order.
pub fn parse(text: Str) -> Sheet {
  plain = with_plain_line_breaks(text)
  lines = plain.trim_prefix("\u{feff}").lines()

  // The meters come first, since they say which beat each place is.
  var changes = Map<Int, Meter>()
  each_line(lines, (_, words) => {
    if words is [place, "meter", ..] { add_meter(edit changes, place, words[2..]) }
  })

  var draft = Draft { meters: Meters(changes) }
  each_line(lines, (line, words) => draft.add(line, words))
  draft.finish()
}

// Unicode's line breaks, apart from LF. CR LF comes before CR, so that it counts as one.
const other_line_breaks: List<Text> = [
  "\r\n",
  "\r",
  "\u{b}",
  "\u{c}",
  "\u{85}",
  "\u{2028}",
  "\u{2029}",
]

// A comment has to end wherever its line seems to, or it would hide the cues below it.
fn with_plain_line_breaks(text: Str) -> Text {
  var plain: Text = copy text
  for line_break in other_line_breaks { plain = plain.replace(line_break, "\n") }
  plain
}

fn each_line(lines: [Str], handle: fn(Int, [Str]) fails Mistake) {
  for index, line in lines {
    (before_comment, _) = line.cut('#')
    handle(index + 1, before_comment.words().list()) catch mistake {
      fail Error.at_line(index + 1, mistake)
    }
  }
}

fn add_meter(edit changes: Map<Int, Meter>, place: Str, words: [Str]) {
  (bar, beats_in) = read_place(place)
  if not beats_in.is_zero() { fail Mistake.meter_inside_bar }
  if changes.has(bar) { fail Mistake.repeated }
  changes[bar] = parse_meter(words) else fail Mistake.bad_meter
}

type Draft {
  meters: Meters,
  reel: Stamp? = none,
  timecodes: List<Stamp> = [],
  start: Time? = none,
  tempos: List<Tempo> = [],
  fermatas: List<Fermata> = [],
  hits: List<Hit> = [],
  cues: List<Cue> = [],
  locked: List<LockedCue> = [],
  end: Fraction? = none,
}
  claim every tempo in @tempos { tempo.whole_notes_per_minute.value() != ratio.whole(0) }
  claim every fermata in @fermatas { not fermata.length.is_zero() }
  claim every hit in @hits { hit.beat.value() != ratio.whole(0) }

fn Draft.add(edit self, line: Int, words: [Str]) {
  match words {
    [] | [_, "meter", ..] => {}
    ["reel", ..] => {
      if @reel is not none { fail Mistake.repeated }
      [_, word] = words else fail Mistake.bad_reel
      @reel = Stamp { line, label: Timecode.parse(word) else fail Mistake.bad_timecode }
    }
    ["start", ..] => {
      if @start is not none { fail Mistake.repeated }
      [_, word] = words else fail Mistake.bad_start
      @start = @read_time(line, word) else fail Mistake.bad_start
    }
    [place, "tempo", ..] => {
      whole_notes_per_minute = parse_tempo(words[2..])
      @tempos.push(Tempo { line, place, beat: @beat_at(place), whole_notes_per_minute })
    }
    [place, "fermata", ..] => {
      beat = as_whole_beat(@beat_at(place)) else fail Mistake.fermata_off_beat
      [_, _, word] = words else fail Mistake.bad_fermata
      length = parse_span(word) else fail Mistake.bad_fermata
      if length.is_zero() { fail Mistake.bad_fermata }
      @fermatas.push(Fermata { line, place, beat, length })
    }
    [place, "hit", ..] => {
      beat = @beat_at(place)
      if beat.is_zero() { fail Mistake.hit_on_start }
      [_, _, word] = words else fail Mistake.bad_hit
      time = @read_time(line, word) else fail Mistake.bad_hit
      @hits.push(Hit { line, place, beat, time })
    }
    [place, "streamer", ..] => {
      @add_cue(line, place, parse_streamer(words[2..]) else fail Mistake.bad_streamer)
    }
    [place, "flash"] => @add_cue(line, place, :flash)
    [place, "end"] => {
      if @end is not none { fail Mistake.repeated }
      @end = @beat_at(place)
    }
    [_, "flash" | "end", ..] => fail Mistake.extra_words
    else => fail Mistake.unknown_line
  }
}

fn Draft.add_cue(edit self, line: Int, place: Str, take signal: Signal) {
  if is_like_timecode(place) {
    label = @read_timecode(line, place)
    @locked.push(LockedCue { line, label, signal })
  } else {
    @cues.push(Cue { line, place, beat: @beat_at(place), signal })
  }
}

fn Draft.beat_at(self, place: Str) -> Fraction {
  (bar, beats_in) = read_place(place)
  run = @meters.run_of(bar)
  if beats_in.compare(Fraction(run.meter.beats)) >= 0 { fail Mistake.no_such_beat }
  Fraction(run.beats_before(bar)).plus(beats_in)
}

fn as_whole_beat(beat: Fraction) -> Size? {
  whole = beat.ceiling_int() else panic("bars and meters have limits")
  if beat.compare(Fraction(whole)) == 0 { Size(whole) } else { none }
}

fn Draft.read_time(edit self, line: Int, word: Str) -> Time? {
  if is_like_timecode(word) {
    :at(@read_timecode(line, word))
  } else {
    :after(try parse_span(word))
  }
}

fn Draft.read_timecode(edit self, line: Int, word: Str) -> Timecode {
  label = Timecode.parse(word) else fail Mistake.bad_timecode
  @timecodes.push(Stamp { line, label })
  label
}

// It has four parts, where a place has at most two.
fn is_like_timecode(word: Str) -> Bool { word.count(":") + word.count(";") == 3 }

fn Draft.finish(take self) -> Sheet {
  if @reel is none and @timecodes.first() is some(stamp) {
    fail Error.at_line(stamp.line, :no_reel)
  }

  Draft { meters, reel, timecodes, start, locked, end, .. } = self
  var tempos = take @tempos, fermatas = take @fermatas, hits = take @hits, cues = take @cues
  fraction.sort_by(edit tempos, tempo => tempo.beat)
  fraction.sort_by(edit hits, hit => hit.beat)
  fraction.sort_by(edit cues, cue => cue.beat)
  fermatas.sort_by(fermata => fermata.beat)

  if tempos.is_empty() or not tempos[0].beat.is_zero() { fail Error.no_opening_tempo }
  check_no_repeats(tempos.map(tempo => (tempo.line, tempo.beat)))
  check_no_repeats(hits.map(hit => (hit.line, hit.beat)))
  check_no_repeats(fermatas.map(fermata => (fermata.line, Fraction(fermata.beat))))

  Sheet {
    reel,
    timecodes,
    start: start else :after(:frames(Fraction(0))),
    meters,
    tempos,
    fermatas,
    hits,
    cues,
    locked,
    end,
  }
}

// Takes lines and their beats, in order of beat, and fails at the later of two with the same one.
fn check_no_repeats(lines: [(Int, Fraction)]) {
  proved require lines.sorted((a, b) => a.1.value().is_below(b.1.value()))
  claim if succeeds {
    every j in 0..lines.size {
      every i in 0..j { lines[i].1.value().is_below(lines[j].1.value()) }
    }
  }

  for at, (line, beat) in lines {
    if at > 0 and beat.compare(lines[at - 1].1) == 0 { fail Error.at_line(line, :repeated) }
  }
}

fn read_place(word: Str) -> (Bar, Fraction) {
  if is_like_timecode(word) { fail Mistake.locked_place }
  parse_place(word) else fail Mistake.bad_place
}

// Reads BAR or BAR:BEAT, and returns the bar and how many beats into it the place is.
fn parse_place(word: Str) -> (Bar, Fraction)? {
  (bar, beat) = word.cut(':')
  beats_in = try (try Fraction.parse(beat else "1")).minus(Fraction(1))
  (try Bar.of(try bar.parse_digits(10)), beats_in)
}

fn parse_meter(words: [Str]) -> Meter? {
  [word] = words else return none
  (beats, some(unit)) = word.cut('/') else return none
  Meter {
    beats: try MeterNumber.of(try beats.parse_digits(10)),
    unit: try MeterNumber.of(try unit.parse_digits(10)),
  }
}

// Reads quarter notes a minute, or NOTE=COUNT, and returns whole notes a minute.
fn parse_tempo(words: [Str]) -> Fraction {
  [word] = words else fail Mistake.bad_tempo
  (left, right) = if word.cut('=') is (a, some(b)) { (a, b) } else { ("1/4", word) }

  // A word that could be misread is named ahead of one that isn't a number.
  (some(count), some(note)) = (parse_count(right), parse_note(left)) else fail Mistake.bad_tempo
  tempo = note.times(count)
  if tempo.is_zero() { fail Mistake.bad_tempo }
  tempo
}

// Returns a count a minute. A small one with a slash is more likely a note or a meter, as in
// `3/8=1/4` or `6/8`.
fn parse_count(word: Str) -> Fraction? {
  count = try Fraction.parse(word)
  if word.has('/') and count.compare(Fraction(10)) < 0 { fail Mistake.note_for_count }
  count
}

// Returns a note's length in whole notes. A plain 4 could be four of those, or a quarter note.
fn parse_note(word: Str) -> Fraction? {
  note = try Fraction.parse(word)
  if not word.has('/') and note.compare(Fraction(2)) >= 0 { fail Mistake.ambiguous_note }
  note
}

fn parse_span(word: Str) -> Span? {
  if word.strip_suffix("s") is some(number) { return :seconds(try Fraction.parse(number)) }
  :frames(try Fraction.parse(try word.strip_suffix("f")))
}

pub fn Span.is_zero(self) -> Bool {
  match self {
    :seconds(number) | :frames(number) => number.is_zero()
  }
}

fn parse_streamer(words: [Str]) -> Signal? {
  usual_length = Span.seconds(Fraction(2))
  match words {
    [] => :streamer(usual_length, :white)
    [word] if Color.from_name(word) is some(color) => :streamer(usual_length, color)
    [length] => :streamer(try parse_span(length), :white)
    [length, color] => :streamer(try parse_span(length), try Color.from_name(color))
    else => none
  }
}
