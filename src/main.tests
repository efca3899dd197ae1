// These tests run the real main on a simulated machine.
import random
import server/scenarios {
  CommandResult, check_all_or_nothing, check_concurrent, read_file_bytes, remove_file, run_command,
  write_file, main_host, start_command,
}

const cues = """
  start 2f
  1 tempo 720
  2 streamer 6f red
  2:2 streamer 6f
  2 flash
  """

pub const header = "YUV4MPEG2 W17 H11 F24000:1001 C420jpeg XNOTE=kept\n"
const frame_size = 17 * 11 + 2 * 9 * 6

// Returns a reel of noise. One of its frames has a tag.
pub fn noise(frames: Int) -> List<u8> {
  var bytes = copy header.bytes, rng = random.new(3)
  for number in 0..frames {
    bytes.extend(if number == 1 { "FRAME Ip\n" } else { "FRAME\n" })
    for _ in 0..frame_size { bytes.push(u8(rng.below(256))) }
  }

  bytes
}

const raw_frames = 13
pub const raw = noise(raw_frames)

pub fn contents(path: Str) -> List<u8> { read_file_bytes(path) else panic("there's no {path}") }

pub fn expect_success(arguments: Str) { expect run_command(arguments) == CommandResult {} }

pub fn with_tool(scene: fn()) {
  scenarios.run(main, autostart: false, files: [("cues", cues), ("raw", raw)], scene)
}

pub fn refusal(exit_code: Int, message: Str) -> CommandResult {
  CommandResult { exit_code, stderr: "streamers: {message}\n" }
}

test "removing the overlays restores every byte" with scenarios {
  with_tool(() => {
    expect run_command("burn cues - -o first", input: raw) == CommandResult {}
    expect contents("first/reel.y4m") != raw and contents("first/reel.y4m").size == raw.size
    expect_success("remove first -o restored")
    expect contents("restored/reel.y4m") == raw
  })
}

const archive = embed "../test/archive/"

test "a folder that an earlier version burned still comes off" with scenarios {
  name = each("420", "422", "444", "mono")
  scenarios.run(main, autostart: false, files: archive, () => {
    expect_success("remove {name} -o restored")
    expect contents("restored/reel.y4m") == contents("{name}.y4m")

    write_file("revised", "1 tempo 720\n1:2 streamer green")
    expect_success("redraw revised {name} -o redrawn")
    expect_success("burn revised {name}.y4m -o fresh")
    expect contents("redrawn/reel.y4m") == contents("fresh/reel.y4m")
    expect contents("redrawn/covered") == contents("fresh/covered")
  })
}

test "a redraw needs no original, and matches a fresh burn" with scenarios {
  with_tool(() => {
    write_file("revised", "1 tempo 500\n2 streamer 9f green\n1:2 flash")
    expect_success("burn cues raw -o first")
    expect_success("burn revised raw -o fresh")
    remove_file("raw")

    expect_success("redraw revised first -o second")
    expect contents("second/reel.y4m") != contents("first/reel.y4m")
    expect contents("second/reel.y4m") == contents("fresh/reel.y4m")
    expect contents("second/covered") == contents("fresh/covered")
    expect_success("remove second -o restored")
    expect contents("restored/reel.y4m") == raw
  })
}

// Burns the reel, changes one of the folder's files, and expects both commands to refuse it.
fn expect_refusal_after(file: Str, message: Str, change: fn(edit List<u8>)) {
  with_tool(() => {
    expect_success("burn cues raw -o first")
    var bytes = contents("first/{file}")
    change(edit bytes)
    write_file("first/{file}", bytes)

    expect run_command("remove first -o restored") == refusal(1, message)
    expect run_command("redraw cues first -o second") == refusal(1, message)
    expect read_file_bytes("restored/reel.y4m") is none
      and read_file_bytes("second/reel.y4m") is none
  })
}

fn changed(frame: Int) -> Text {
  "frame {frame} can't be restored: it or its covered pixels have changed"
}

test "a burned reel that was edited is refused" with scenarios {
  match each(0..5) {
    0 => expect_refusal_after("reel.y4m", changed(0), (edit bytes) => {
      bytes[start_of(0) + "FRAME\n".size] ^= 1
    })
    1 => expect_refusal_after("reel.y4m", changed(1), (edit bytes) => {
      bytes[start_of(1) + "FRAME I".size] = 't'
    })
    2 => expect_refusal_after(
      "reel.y4m",
      changed(raw_frames),
      (edit bytes) => bytes.extend(noise(1)[header.size..]),
    )
    3 => expect_refusal_after(
      "reel.y4m",
      "the burned reel has lost its frames from 12 on",
      (edit bytes) => bytes.truncate(start_of(12)),
    )
    else => expect_refusal_after(
      "reel.y4m",
      "the covered pixels were saved from a reel with another header",
      (edit bytes) => { bytes[header.size - 2] = 'x' },
    )
  }
}

test "damaged covered pixels are refused" with scenarios {
  cut_short = "the file of covered pixels is cut short or damaged"
  match each(0..4) {
    0 => expect_refusal_after(
      "covered",
      "the file `covered` isn't in a format that this program wrote",
      (edit bytes) => bytes.clear(),
    )
    1 => expect_refusal_after("covered", cut_short, (edit bytes) => bytes.truncate(bytes.size - 8))
    // A huge size.
    2 => expect_refusal_after("covered", cut_short, (edit bytes) => { bytes[27] = 0x7f })
    else => expect_refusal_after("covered", changed(raw_frames - 1), (edit bytes) => {
      bytes[bytes.size - 12] ^= 0xff
    })
  }
}

test "a reel with no frames" with scenarios {
  with_tool(() => {
    write_file("quiet", "1 tempo 60")
    expect run_command("burn quiet - -o first", input: header) == CommandResult {}
    expect run_command("remove first -o -") == CommandResult { stdout: header }
  })
}

pub fn with_burned_reel(scene: fn()) {
  with_tool(() => {
    write_file("revised", "1 tempo 60\n1 flash")
    expect_success("burn cues raw -o first")
    scene()
  })
}

// Every file on the machine, hidden or not.
fn file_names() -> List<Text> {
  var names = List<Text>()
  main_host().edit_disk(disk => { names = disk.files.keys().sorted() })
  names
}

pub fn expect_no_new_files(scene: fn()) {
  before = file_names()
  scene()
  expect file_names() == before
}

// Expects exit code 1 and this message, and that nothing is left behind.
pub fn expect_refusal(arguments: Str, message: Str, input: [u8] = []) {
  expect_no_new_files(() => {
    expect run_command(arguments, input: input) == refusal(1, message)
  })
}

// Returns a tiny gray reel.
pub fn gray(frames: Int) -> Text {
  "YUV4MPEG2 W4 H2 F24:1 Cmono\n" + "FRAME\n~~~~~~~~".repeat(frames)
}

pub const one_flash = "1 tempo 120\n1 flash\n"

test "a bar has its rim on a picture 16 pixels wide" with scenarios {
  start = "YUV4MPEG2 W16 H2 F24:1 Cmono\n"
  frame = "FRAME\n" + "~".repeat(32)
  with_tool(() => {
    write_file("brief", "start 2f\n1 tempo 120\n1 streamer 2f\n1 end\n")
    write_file("film", start + frame.repeat(3))
    expect_success("burn brief film -o take --frames 3")

    row: List<u8> = [126, 126, 126, 126, 126, 126, 16, 235, 235, 16, 126, 126, 126, 126, 126, 126]
    at = start.size + frame.size
    expect contents("take/reel.y4m")[at..at + frame.size] == concat(["FRAME\n", row, row])
  })
}

const readme: [u8] = embed "../README.md"
const spotting: [u8] = embed "../examples/spotting.cues"
const fermata: [u8] = embed "../examples/fermata.cues"

fn is_in_readme(block: Str) -> Bool {
  lines = block.lines().map(line => if line.is_empty() { copy "\n" } else { "    {line}\n" })
  readme.contains("\n\n{lines.join("")}\n")
}

test "the README's spotting list runs as it's written there" with scenarios {
  with_tool(() => {
    write_file("spotting", spotting)
    write_file("film", noise(240))
    planned = run_command("plan spotting --rate 24000/1001")
    expect planned.exit_code == 0 and is_in_readme(planned.stdout)
    expect is_in_readme(spotting.utf8_lossy())
    expect_success("burn spotting film -o take")
  })
}

test "the README's fermata runs as it's written there" with scenarios {
  with_tool(() => {
    write_file("fermata", fermata)
    planned = run_command("plan fermata --rate 24")
    expect planned.exit_code == 0 and is_in_readme(planned.stdout)
    expect is_in_readme(fermata.utf8_lossy())
  })
}

const burned_already = "this reel has been burned already: use `redraw` on its folder"

test "a burned reel isn't burned again" with scenarios {
  with_burned_reel(() => {
    expect_refusal("burn revised first/reel.y4m -o second", burned_already)
  })
}

type Pick = Int where 0 <= it <= 5
type Spelling = plain | dotted | doubled | roundabout | absolute

// Each makes a new folder from an earlier one.
type Step = burn(Pick, Spelling) | redraw(Pick) | remove(Pick)

fn reel_in(folder: Str, spelling: Spelling) -> Text {
  match spelling {
    :plain => "{folder}/reel.y4m"
    :dotted => "./{folder}/./reel.y4m"
    :doubled => "{folder}//reel.y4m"
    :roundabout => "first/../{folder}/reel.y4m"
    :absolute => "/here/{folder}/reel.y4m"
  }
}

test "however a take was made from earlier ones, it comes off to the clean picture" (
  steps: List<Step>,
) with scenarios {
  with_burned_reel(() => {
    expect_success("remove first -o clean")
    var takes: List<Text> = ["first"], clean: List<Text> = ["clean"]
    for number, step in steps.first_items(5) {
      out = "take{number}"
      match step {
        :burn(pick, spelling) => {
          folder = (takes + clean)[pick % (takes.size + clean.size)]
          burn = run_command("burn revised {reel_in(folder, spelling)} -o {out}")
          if clean.has(folder) { expect burn == CommandResult {} }
          if read_file_bytes("{out}/reel.y4m") is not none { takes.push(out) }
        }
        :redraw(pick) => {
          expect_success("redraw cues {takes[pick % takes.size]} -o {out}")
          takes.push(out)
        }
        :remove(pick) => {
          expect_success("remove {takes[pick % takes.size]} -o {out}")
          clean.push(out)
        }
      }
    }

    for folder in takes {
      expect_success("remove {folder} -o {folder}_off")
      expect contents("{folder}_off/reel.y4m") == raw
    }
  })
}

fn unrestored(frames: [Int]) -> Text {
  frames
    .map(frame => "streamers: frame {frame} can't be restored, and is left as it stands\n")
    .join("")
}

test "one changed byte doesn't lock away the rest of the reel" with scenarios {
  with_tool(() => {
    write_file("late", "start 1s\n1 tempo 120\n")
    expect run_command("burn late - -o take", input: gray(4)) == CommandResult {}
    expect run_command("remove take -o - --salvage") == CommandResult { stdout: gray(4) }

    damaged = gray(1) + "FRAME\n~~~X~~~~" + "FRAME\n~~~~~~~~".repeat(2)
    write_file("take/reel.y4m", damaged)
    expect run_command("remove take -o - --salvage")
      == CommandResult { exit_code: 3, stdout: damaged, stderr: unrestored([1]) }
    expect run_command("remove take -o -")
      == CommandResult { ..refusal(1, changed(1)), stdout: gray(1) }
  })
}

// Returns where a frame of `raw`, or of a burn of it, begins. That's where a shorter reel would
// end.
fn start_of(frame: Int) -> Int { noise(frame).size }

// Returns where each frame's record is in `covered`, and its size.
fn records_in(covered: [u8]) -> List<(Int, Int)> {
  var entries = List<(Int, Int)>(), at = covered.find_or_end('\n') + 1
  while covered.le64(at) is some(size) and size > 0 {
    entries.push((at + 8, Int(size)))
    at += 8 + Int(size)
  }

  copy entries[1..]  // The first is the reel's header.
}

type Burned = Int where 0 <= it < raw_frames
type Flip = u8 where it > 0
data Damage { frame: Burned, is_in_picture: Bool, at: u16, bits: Flip }

test "salvage gives each frame as it was, or names it and leaves it as it stands" (
  damages: List<Damage>,
) with scenarios {
  with_burned_reel(() => {
    var film = contents("first/reel.y4m"), covered = contents("first/covered")
    (starts, records) =
      (List.filled_by(raw_frames + 1, frame => start_of(frame)), records_in(covered))
    for damage in damages {
      if damage.is_in_picture {
        film[starts[damage.frame + 1] - 1 - damage.at % frame_size] ^= damage.bits
      } else {
        (at, size) = records[damage.frame]
        covered[at + damage.at % size] ^= damage.bits
      }
    }

    write_file("first/reel.y4m", film)
    write_file("first/covered", covered)
    salvage = run_command("remove first -o out --salvage")
    var expected = copy header.bytes, named = List<Int>()
    for frame in 0..raw_frames {
      is_named = salvage.stderr.contains(unrestored([frame]))
      if is_named { named.push(frame) }
      expected.extend((if is_named { film } else { raw })[starts[frame]..starts[frame + 1]])
    }

    expect salvage == CommandResult {
      exit_code: if named.is_empty() { 0 } else { 3 },
      stderr: unrestored(named),
    }

    expect contents("out/reel.y4m") == expected

    // It gives up on no sound frame, and first on the one where a plain `remove` stops.
    expect named.all(frame => damages.any(damage => damage.frame == frame))
    expect run_command("remove first -o plain")
      == if named.first() is some(frame) { refusal(1, changed(frame)) } else { CommandResult {} }
  })
}
