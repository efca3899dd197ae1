// These tests look at a burned reel as a player would, with their own idea of where samples are.
import system { FakeDisk, FakeEnv, FakeStdin }
import unix { FakeProcess }
import ./reel { Reel }

with Fs, Disk, FileInfo, FileControl = FakeDisk.new()
with Env = FakeEnv.new(), Stdin = FakeStdin.new([]), Process = FakeProcess.new()

// How many pixels share each color sample.
table Layout | tag: Str | across: Int | down: Int {
  quarter    | "420"    | 2           | 2
  half       | "422"    | 2           | 1
  full       | "444"    | 1           | 1
}

const width = 96
const height = 48
const frames = 9

// One frame of a burned reel.
data Screen { layout: Layout, samples: List<u8> }

fn Layout.plane_size(self) -> Int { width / @across * (height / @down) }

// Burns a dark gray reel, at two frames a beat, and returns this frame of it.
fn screen_at(frame: Int, cues: Str, layout: Layout, aspect: Str = "1:1") -> Screen {
  gray = List.filled(width * height, u8(60)) + List.filled(2 * layout.plane_size(), u8(128))
  var raw = concat(["YUV4MPEG2 W{width} H{height} F24:1 A{aspect} C{layout.tag}\n"])
  for _ in 0..frames { raw.extend(concat(["FRAME\n", gray])) }
  io.save("raw", raw)

  var footage = Footage.raw(Reel(io.reader("raw")))
  save_burned(edit footage, sheet.parse("1 tempo 720\n{cues}"), "burned")
  end = raw.size - (frames - 1 - frame) * ("FRAME\n".size + gray.size)
  Screen { layout, samples: io.read("burned/reel.y4m")[end - gray.size..end] }
}

// Names a pixel's color by which of red, green and blue are over half bright, under BT.709.
fn Screen.color_at(self, x: Int, y: Int) -> Str {
  at = width * height + y / @layout.down * (width / @layout.across) + x / @layout.across
  luma = 1.164 * (F64(@samples[y * width + x]) - 16.0)
  (blue, red) = (F64(@samples[at]) - 128.0, F64(@samples[at + @layout.plane_size()]) - 128.0)
  color_name(
    luma + 1.793 * red > 128.0,
    luma - 0.213 * blue - 0.533 * red > 128.0,
    luma + 2.112 * blue > 128.0,
  )
}

table color_name(red: Bool, green: Bool, blue: Bool) -> Str {
  false | false | false => "dark"
  true  | false | false => "red"
  false | true  | false => "green"
  false | false | true  => "blue"
  true  | true  | false => "yellow"
  true  | true  | true  => "white"
  _     | _     | _     => "another color"
}

fn Screen.row(self, y: Int) -> List<Text> { List.filled_by(width, x => copy @color_at(x, y)) }
fn Screen.column(self, x: Int) -> List<Text> { List.filled_by(height, y => copy @color_at(x, y)) }

test "a streamer has the color that its cue names" {
  color = each("white", "red", "green", "blue", "yellow")
  screen = screen_at(0, "1 streamer {color}", each(Layout.all))
  expect screen.column(width - 1).all(seen => seen == color)
}

test "streamers that land together keep their colors out of each other's lanes" {
  colors = ["red", "blue", "green", "yellow", "white"]
  cues = colors.map(color => "1 streamer {color}").join("\n")
  var seen = screen_at(0, cues, each(Layout.all)).column(width - 1)
  seen.dedup()
  expect seen.join(" ") == colors.join(" ")
}

test "a flash is round as projected" {
  (aspect, across, down) =
    each(("1:1", 16, 16), ("0:0", 16, 16), ("2:1", 8, 16), ("2:3", 24, 16), ("1:4", 32, 8))
  screen = screen_at(0, "1 flash\n1 end", each(Layout.all), aspect)
  expect screen.row(height / 2).count(seen => seen == "white") == across
  expect screen.column(width / 2).count(seen => seen == "white") == down
}

test "the counter is at the bottom left, and is yellow only on the downbeat" {
  beat = each(1..=4)
  screen = screen_at(2 * (beat - 1), "", :full)
  ink = if beat == 1 { "yellow" } else { "white" }
  expect screen.row(height - 6).any(seen => seen == ink)
  for y in 0..height {
    for x, seen in screen.row(y) {
      expect seen == "dark" or (seen == ink and x < width / 4 and y >= height * 3 / 4)
    }
  }
}

test "all of a small counter is yellow on the downbeat, where pixels share their color" {
  screen = screen_at(0, "", each(Layout.all))
  for y in 0..height {
    expect screen.row(y).all(seen => seen == "dark" or seen == "yellow")
  }
}

test "neither a flash nor the counter hides a streamer" {
  (cues, x) = each(("1:2 streamer 4f red\n1 flash", 47), ("2 streamer 9f red", 11))
  expect screen_at(0, cues, :full).column(x).all(seen => seen == "red")
}

// A rim is 1/640 of the picture's width, rounded down, and at least a pixel. At these widths, a
// stripe that's halfway across lies on whole pixels.
table Snow  | width: Int | height: Int | stripe: Int | rim: Int {
  small     | 96         | 48          | 2           | 1
  proxy     | 320        | 180         | 2           | 1
  almost_hd | 1278       | 96          | 10          | 1
  hd        | 1280       | 720         | 10          | 2
  full_hd   | 1920       | 1080        | 16          | 3
  scope     | 1920       | 804         | 16          | 3
}

const white: u8 = 235
const black: u8 = 16

// Burns three white frames, with no counter, and returns the brightness of each.
fn Snow.burned_with(self, cue: Str) -> List<List<u8>> {
  header = "YUV4MPEG2 W{@width} H{@height} F24:1 Cmono\n"
  frame = concat(["FRAME\n", List.filled(@width * @height, white)])
  io.save("raw", concat([header, frame, frame, frame]))

  var footage = Footage.raw(Reel(io.reader("raw")))
  save_burned(edit footage, sheet.parse("1 tempo 720\n1 end\n{cue}"), "burned")
  film = io.read("burned/reel.y4m")
  film[header.size..].chunks(frame.size).map(burned => copy burned["FRAME\n".size..])
}

test "a white stripe shows on a white picture, by a black rim on each side" {
  snow = each(Snow.all)
  seen = snow.burned_with("1:2 streamer 2f")
  for frame in 0..3 {
    left = (snow.width - snow.stripe) * frame / 2
    right = left + snow.stripe
    expected = List.filled_by(snow.width, x => {
      if left - snow.rim <= x < left or right <= x < right + snow.rim { black } else { white }
    })

    for row in seen[frame].chunks(snow.width) { expect row == expected }
  }
}

test "a flash shows on a white picture, by a black rim all around" {
  snow = each(Snow.all)
  seen = snow.burned_with("1 flash")[0]

  // The rim's edges fade over one pixel, and rounding may move a shade there by a level or so.
  half_rim = F64(snow.rim) / 2.0
  middle_of_rim = F64(snow.height) / 6.0 + half_rim
  for at, sample in seen {
    across = F64(at % snow.width) + 0.5 - F64(snow.width) / 2.0
    down = F64(at / snow.width) + 0.5 - F64(snow.height) / 2.0
    depth = half_rim - ((across * across + down * down).sqrt() - middle_of_rim).abs()
    shade = F64(white) - F64(white - black) * (depth + 0.5).clamp(0.0, 1.0)
    expect (F64(sample) - shade).abs() < 1.5
  }
}
