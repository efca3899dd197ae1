// Converts between timecodes and frames.
//
// A timecode is a frame's label, and not a time: at 24000/1001, its second is 24 frames.
import big { Nat }
import ./fraction { Fraction }

type Sixty = Int where 0 <= it < 60
type TwoDigits = Int where 0 <= it < 100
type PerSecond = Int where 1 <= it <= 100

// Hours don't wrap, so a far frame has any number of them.
pub data Timecode { hours: Nat, minutes: Sixty, seconds: Sixty, frames: TwoDigits, is_drop: Bool }

// Reads HH:MM:SS:FF, or HH:MM:SS;FF for drop-frame.
pub fn Timecode.parse(word: Str) -> Timecode? {
  [_, _, ':', _, _, ':', _, _, ':' | ';', _, _] = word.bytes else return none
  Timecode {
    hours: Nat.from_u64(u64(try two_digits(word, 0))),
    minutes: try Sixty.of(try two_digits(word, 3)),
    seconds: try Sixty.of(try two_digits(word, 6)),
    frames: try two_digits(word, 9),
    is_drop: word[8] == ';',
  }
}

fn two_digits(word: Str, at: Size) -> TwoDigits? {
  TwoDigits.of(try word.bytes[at..at + 2].parse_digits(10))
}

pub Timecode is Shown {
  fn text(self) -> Text {
    (hours, separator) = (@hours.decimal().pad_start(2, '0'), if @is_drop { ";" } else { ":" })
    "{hours}:{@minutes.zero_pad(2)}:{@seconds.zero_pad(2)}{separator}{@frames.zero_pad(2)}"
  }
}

// A timecode, and the line that it's written on.
pub data Stamp { line: Int, label: Timecode }

pub table Mistake | message: Str {
  unfit_rate      | "timecode needs a frame rate that rounds to a number from 1 to 100"
  unfit_for_drop  | "drop-frame timecode needs a frame rate that rounds to 30 or 60"
  other_separator | "this timecode's last separator isn't the same as the `reel` line's"
  no_such_frame   | "a second of timecode doesn't have so many frames at this rate"
  dropped         | "drop-frame timecode skips this label"
  before_reel     | "this timecode is before the reel's"
}

pub data Error { line: Int, mistake: Mistake }

pub Error is Shown {
  fn text(self) -> Text { "line {@line}: {@mistake.message}" }
}

// The labels of one reel's frames. `first` is frame 0's.
pub type Ruler { pub readonly per_second: PerSecond, pub readonly first: Timecode }
  claim can_begin(@first, @per_second)

fn Ruler.new(first: Timecode, rate: Fraction) -> Ruler {
  claim succeeds == can_begin(first, rate.value().nearest())
  claim if succeeds {
    result.first == first and result.per_second == rate.value().nearest()
  }

  count = rate.nearest_int() else fail Mistake.unfit_rate
  per_second = PerSecond.of(count) else fail Mistake.unfit_rate
  if first.is_drop and per_second is not 30 | 60 { fail Mistake.unfit_for_drop }
  check_exists(first, per_second)
  Ruler { per_second, first }
}

// Returns the ruler that a `reel` line gives, and fails unless it has all the other timecodes.
pub fn Ruler.of_reel(reel: Stamp, others: [Stamp], rate: Fraction) -> Ruler {
  claim succeeds == are_valid(reel, others, rate.value().nearest())
  claim if succeeds {
    result.first == reel.label and result.per_second == rate.value().nearest()
  }

  ruler = Ruler(reel.label, rate) catch mistake { fail Error { line: reel.line, mistake } }
  for stamp in others {
    _ = ruler.frame_of(stamp.label) catch mistake { fail Error { line: stamp.line, mistake } }
  }

  ruler
}

// Fails unless one of the reel's frames has this label.
pub fn Ruler.frame_of(self, label: Timecode) -> Nat {
  claim succeeds == is_on_reel(label, @first, @per_second)
  claim if succeeds { result.value() == frames_between(@first, label, @per_second) }

  if label.is_drop != @first.is_drop { fail Mistake.other_separator }
  check_exists(label, @per_second)
  @labels_before(label).checked_sub(@labels_before(@first)) else fail Mistake.before_reel
}

pub fn Ruler.label_of(self, frame: Nat) -> Timecode {
  claim is_on_reel(result, @first, @per_second)
  claim frames_between(@first, result, @per_second) == frame.value()

  (hours, in_hour) = fraction.split(@labels_before(@first).add(frame), 6 * @per_ten_minutes())
  (tens, in_ten) = (in_hour / @per_ten_minutes(), in_hour % @per_ten_minutes())

  // The first minute of the ten is whole, and the others begin after their skipped labels.
  minute = max(in_ten - skipped(@first, @per_second), 0) / @per_short_minute()
  in_minute = in_ten - minute * @per_short_minute()
  Timecode {
    hours,
    minutes: 10 * tens + minute,
    seconds: in_minute / @per_second,
    frames: in_minute % @per_second,
    is_drop: @first.is_drop,
  }
}

fn check_exists(label: Timecode, per_second: PerSecond) {
  if label.frames >= per_second { fail Mistake.no_such_frame }
  if label.minutes % 10 != 0 and label.seconds == 0 and label.frames < skipped(label, per_second) {
    fail Mistake.dropped
  }
}

// Counts from 00:00:00:00.
fn Ruler.labels_before(self, label: Timecode) -> Nat {
  claim if label.is_drop == @first.is_drop { result.value() == position(label, @per_second) }

  in_hour = label.minutes / 10 * @per_ten_minutes()
    + label.minutes % 10 * @per_short_minute()
    + label.seconds * @per_second
    + label.frames
  label.hours.mul(Nat.from_u64(u64(6 * @per_ten_minutes()))).add(Nat.from_u64(u64(in_hour)))
}

// How many labels are left out of each minute that isn't a multiple of ten.
fn skipped(label: Timecode, per_second: PerSecond) -> Int {
  if label.is_drop { per_second / 15 } else { 0 }
}

fn Ruler.per_short_minute(self) -> Int { 60 * @per_second - skipped(@first, @per_second) }
fn Ruler.per_ten_minutes(self) -> Int { 60 * @per_second + 9 * @per_short_minute() }

// ## What a timecode means, for claims

spec fn exists(label: Timecode, per_second: Int) -> Bool {
  label.frames < per_second
    and not (label.minutes % 10 != 0
      and label.seconds == 0
      and label.frames < drops(label, per_second))
}

spec fn drops(label: Timecode, per_second: Int) -> Int {
  if not label.is_drop { 0 } else if per_second == 30 { 2 } else { 4 }
}

// Whether a reel can have this label on frame 0.
spec fn can_begin(first: Timecode, per_second: Int) -> Bool {
  1 <= per_second <= 100
    and (not first.is_drop or per_second == 30 or per_second == 60)
    and exists(first, per_second)
}

pub spec fn are_valid(reel: Stamp, others: [Stamp], per_second: Int) -> Bool {
  can_begin(reel.label, per_second)
    and every stamp in others { is_on_reel(stamp.label, reel.label, per_second) }
}

pub spec fn is_on_reel(label: Timecode, first: Timecode, per_second: Int) -> Bool {
  label.is_drop == first.is_drop
    and exists(label, per_second)
    and frames_between(first, label, per_second) >= 0
}

pub spec fn frames_between(first: Timecode, label: Timecode, per_second: Int) -> Int {
  position(label, per_second) - position(first, per_second)
}

// The spellings that come before this one, less those that are skipped.
spec fn position(label: Timecode, per_second: Int) -> Int {
  minutes = 60 * label.hours.value() + label.minutes
  (60 * minutes + label.seconds) * per_second
    + label.frames
    - (minutes - minutes / 10) * drops(label, per_second)
}

spec fn seconds_in(label: Timecode) -> Int {
  3600 * label.hours.value() + 60 * label.minutes + label.seconds
}

// Labels are in the order of their digits, so no two name one frame.
pub proof fn labels_keep_order(ruler: Ruler, a: Timecode, b: Timecode) {
  require is_on_reel(a, ruler.first, ruler.per_second), is_on_reel(b, ruler.first, ruler.per_second)
  claim if seconds_in(a) < seconds_in(b)
      or (seconds_in(a) == seconds_in(b) and a.frames < b.frames) {
    frames_between(a, b, ruler.per_second) > 0
  }
}

// The frame that a label names has that label.
pub proof fn label_comes_back(ruler: Ruler, label: Timecode) {
  require is_on_reel(label, ruler.first, ruler.per_second)
  claim ruler.label_of(ruler.frame_of(label)) == label by {
    printed = ruler.label_of(ruler.frame_of(label))
    labels_keep_order(ruler, label, printed)
    labels_keep_order(ruler, printed, label)
    printed.hours.equals_by_value(label.hours)
  }
}
