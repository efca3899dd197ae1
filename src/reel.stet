// Reads film in the YUV4MPEG2 format: a header line, and then a FRAME line and the samples for each
// frame. The lines are kept as they're written, so that a reel can be put back byte for byte.
import big { Nat }
import io
import system
import ./fraction { Fraction }
import ./picture { Sampling, Shape, Side }
import ./rates { Rate }
import ./reading

// `pixel_aspect` is a pixel's width over its height, as it's projected.
pub data Format { shape: Shape, rate: Rate, pixel_aspect: F32 }
pub data Frame { line: List<u8> = [], samples: List<u8> = [] }

// How many frames a reel has, by its owner's word. The film itself doesn't say.
pub data Length { frames: Nat }

// Returns none for a length that's too large for an Int, which no reel or cue can reach.
pub fn Length.count(self) -> Int? { Int.of(try @frames.to_u64()) }

pub Length is Shown {
  fn text(self) -> Text { @frames.decimal() }
}

pub Length is FromText {
  misfit = "takes a whole number in digits, at least 1"

  fn read(text: Str) -> Length? {
    frames = try Nat.parse_decimal(text, system.no_limit)
    if frames.is_zero() { none } else { Length { frames } }
  }
}

pub type Error =
  | not_y4m
  | bad_size
  | bad_rate
  | unknown_sampling
  | damaged(frame: Int)
  | damaged_of(frame: Int, stated: Length)
  | too_short(frames: Int, stated: Length)
  | too_long(stated: Length)

pub Error is Shown {
  fn text(self) -> Text {
    match self {
      :not_y4m => "the reel isn't in the YUV4MPEG2 format"
      :bad_size => "the reel needs a width and a height from 1 to 65535"
      :bad_rate => "the reel doesn't state a frame rate above 0"
      :unknown_sampling => "the reel's samples aren't 8-bit 420, 422, 444 or mono"
      :damaged(frame) => "the reel is cut short or damaged at frame {frame}"
      :damaged_of(frame, stated) =>
        "the reel is cut short or damaged at frame {frame}, and --frames says {stated}"
      :too_short(frames, stated) => "the reel has {frames} {if frames == 1 { "frame" } else { "frames" }}, but --frames says {stated}"
      :too_long(stated) => "--frames says {stated}, but the reel has more than {stated}"
    }
  }
}

pub type Reel {
  input: io.Reader,
  pub readonly header: List<u8>,
  pub readonly format: Format,
  pub readonly length: Length?,
  pub readonly frames_read: Size = 0,
}

pub fn Reel.new(take input: io.Reader, take length: Length? = none) -> Reel {
  claim if succeeds { result.length == length and result.frames_read == 0 }

  var rest = input
  if not reading.is_next(edit rest, "YUV4MPEG2 ") { fail Error.not_y4m }
  header = reading.line(edit rest) else fail Error.not_y4m
  Reel { input: rest, format: parse_header(header), header, length }
}

// Reads the next frame into `frame`, or returns false at the end of the reel.
pub fn Reel.next(edit self, edit frame: Frame) -> Bool {
  claim @length == old @length
  claim if succeeds {
    @frames_read == old @frames_read + if result { 1 } else { 0 }
  }

  // A reel of a stated length can't end anywhere else.
  claim if succeeds and not result and @length is some(stated) {
    @frames_read == stated.frames.value()
  }

  if reading.is_at_end(edit @input) {
    if @length is some(stated) and stated.count() != @frames_read {
      fail Error.too_short(@frames_read, stated)
    }

    return false
  }

  if not (reading.is_next(edit @input, "FRAME\n") or reading.is_next(edit @input, "FRAME ")) {
    fail @damage()
  }

  if @length is some(stated) and stated.count() == @frames_read { fail Error.too_long(stated) }
  frame.line = reading.line(edit @input) else fail @damage()
  if not reading.exactly(edit @input, @format.shape.frame_size(), edit frame.samples) {
    fail @damage()
  }

  @frames_read += 1
  true
}

fn Reel.damage(self) -> Error {
  if @length is some(stated) { :damaged_of(@frames_read, stated) } else { :damaged(@frames_read) }
}

fn parse_header(header: [u8]) -> Format {
  tags = header.words().list()[1..]
  width = side(value_of(tags, 'W')) else fail Error.bad_size
  height = side(value_of(tags, 'H')) else fail Error.bad_size
  (frames, seconds) = ratio(value_of(tags, 'F')) else fail Error.bad_rate
  sampling = sampling_named(value_of(tags, 'C') else "420") else fail Error.unknown_sampling
  (across, down) = ratio(value_of(tags, 'A')) else (1, 1)  // 0:0 means that it's unknown.
  Format {
    shape: Shape { width, height, sampling },
    rate: Fraction(frames, seconds),
    pixel_aspect: F32(across) / F32(down),
  }
}

fn value_of(tags: [[u8]], letter: u8) -> [u8]? {
  (try tags.last_where(tag => tag[0] == letter))[1..]
}

fn side(value: [u8]?) -> Side? { Side.of(try (try value).parse_digits(10)) }

// Reads two positive numbers with a colon between them.
fn ratio(value: [u8]?) -> (Int, Int)? {
  (left, some(right)) = (try value).cut(':') else return none
  (top, bottom) = (try left.to_int(), try right.to_int())
  if top > 0 and bottom > 0 { (top, bottom) } else { none }
}

fn sampling_named(name: [u8]) -> Sampling? {
  match try name.utf8() {
    "420" | "420jpeg" | "420mpeg2" | "420paldv" => :yuv420
    "422" => :yuv422
    "444" => :yuv444
    "mono" => :gray
    else => none
  }
}
