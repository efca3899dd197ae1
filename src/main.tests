// These tests run the real main on a simulated machine.
import random
import server/scenarios {
  CommandResult, check_all_or_nothing, check_concurrent, read_file_bytes, remove_file, run_command,
  write_file, main_host, start_command,
}

const cues = """
  start 2f
  1 tempo 720
  2 streamer 6f red
  2:2 streamer 6f
  2 flash
  """

pub const header = "YUV4MPEG2 W17 H11 F24000:1001 C420jpeg XNOTE=kept\n"
pub const frame_size = 17 * 11 + 2 * 9 * 6

// Returns a reel of noise. One of its frames has a tag.
pub fn noise(frames: Int) -> List<u8> {
  var bytes = copy header.bytes, rng = random.new(3)
  for number in 0..frames {
    bytes.extend(if number == 1 { "FRAME Ip\n" } else { "FRAME\n" })
    for _ in 0..frame_size { bytes.push(u8(rng.below(256))) }
  }

  bytes
}

pub const raw_frames = 13
pub const raw = noise(raw_frames)

pub fn contents(path: Str) -> List<u8> { read_file_bytes(path) else panic("there's no {path}") }

pub fn expect_success(arguments: Str) { expect run_command(arguments) == CommandResult {} }

pub fn with_tool(scene: fn()) {
  scenarios.run(main, autostart: false, files: [("cues", cues), ("raw", raw)], scene)
}

pub fn refusal(exit_code: Int, message: Str) -> CommandResult {
  CommandResult { exit_code, stderr: "streamers: {message}\n" }
}

test "removing the overlays restores every byte" with scenarios {
  with_tool(() => {
    expect run_command("burn cues - -o first", input: raw) == CommandResult {}
    expect contents("first/reel.y4m") != raw and contents("first/reel.y4m").size == raw.size
    expect_success("remove first -o restored")
    expect contents("restored/reel.y4m") == raw
  })
}

const archive = embed "../test/archive/"

test "a folder that an earlier version burned still comes off" with scenarios {
  name = each("420", "422", "444", "mono")
  scenarios.run(main, autostart: false, files: archive, () => {
    expect_success("remove {name} -o restored")
    expect contents("restored/reel.y4m") == contents("{name}.y4m")

    write_file("revised", "1 tempo 720\n1:2 streamer green")
    expect_success("redraw revised {name} -o redrawn")
    expect_success("burn revised {name}.y4m -o fresh")
    expect contents("redrawn/reel.y4m") == contents("fresh/reel.y4m")
    expect contents("redrawn/covered") == contents("fresh/covered")
  })
}

test "a redraw needs no original, and matches a fresh burn" with scenarios {
  with_tool(() => {
    write_file("revised", "1 tempo 500\n2 streamer 9f green\n1:2 flash")
    expect_success("burn cues raw -o first")
    expect_success("burn revised raw -o fresh")
    remove_file("raw")

    expect_success("redraw revised first -o second")
    expect contents("second/reel.y4m") != contents("first/reel.y4m")
    expect contents("second/reel.y4m") == contents("fresh/reel.y4m")
    expect contents("second/covered") == contents("fresh/covered")
    expect_success("remove second -o restored")
    expect contents("restored/reel.y4m") == raw
  })
}

test "a reel with no frames" with scenarios {
  with_tool(() => {
    write_file("quiet", "1 tempo 60")
    expect run_command("burn quiet - -o first", input: header) == CommandResult {}
    expect run_command("remove first -o -") == CommandResult { stdout: header }
  })
}

pub fn with_burned_reel(scene: fn()) {
  with_tool(() => {
    write_file("revised", "1 tempo 60\n1 flash")
    expect_success("burn cues raw -o first")
    scene()
  })
}

// Every file on the machine, hidden or not.
fn file_names() -> List<Text> {
  var names = List<Text>()
  main_host().edit_disk(disk => { names = disk.files.keys().sorted() })
  names
}

pub fn expect_no_new_files(scene: fn()) {
  before = file_names()
  scene()
  expect file_names() == before
}

// Expects exit code 1 and this message, and that nothing is left behind.
pub fn expect_refusal(arguments: Str, message: Str, input: [u8] = []) {
  expect_no_new_files(() => {
    expect run_command(arguments, input: input) == refusal(1, message)
  })
}

// Returns a tiny gray reel.
pub fn gray(frames: Int) -> Text {
  "YUV4MPEG2 W4 H2 F24:1 Cmono\n" + "FRAME\n~~~~~~~~".repeat(frames)
}

pub const one_flash = "1 tempo 120\n1 flash\n"

test "a bar has its rim on a picture 16 pixels wide" with scenarios {
  start = "YUV4MPEG2 W16 H2 F24:1 Cmono\n"
  frame = "FRAME\n" + "~".repeat(32)
  with_tool(() => {
    write_file("brief", "start 2f\n1 tempo 120\n1 streamer 2f\n1 end\n")
    write_file("film", start + frame.repeat(3))
    expect_success("burn brief film -o take --frames 3")

    row: List<u8> = [126, 126, 126, 126, 126, 126, 16, 235, 235, 16, 126, 126, 126, 126, 126, 126]
    at = start.size + frame.size
    expect contents("take/reel.y4m")[at..at + frame.size] == concat(["FRAME\n", row, row])
  })
}

const readme: [u8] = embed "../README.md"
const spotting: [u8] = embed "../examples/spotting.cues"
const fermata: [u8] = embed "../examples/fermata.cues"

fn is_in_readme(block: Str) -> Bool {
  lines = block.lines().map(line => if line.is_empty() { copy "\n" } else { "    {line}\n" })
  readme.contains("\n\n{lines.join("")}\n")
}

test "the README's spotting list runs as it's written there" with scenarios {
  with_tool(() => {
    write_file("spotting", spotting)
    write_file("film", noise(240))
    planned = run_command("plan spotting --rate 24000/1001")
    expect planned.exit_code == 0 and is_in_readme(planned.stdout)
    expect is_in_readme(spotting.utf8_lossy())
    expect_success("burn spotting film -o take")
  })
}

test "the README's fermata runs as it's written there" with scenarios {
  with_tool(() => {
    write_file("fermata", fermata)
    planned = run_command("plan fermata --rate 24")
    expect planned.exit_code == 0 and is_in_readme(planned.stdout)
    expect is_in_readme(fermata.utf8_lossy())
  })
}

const burned_already = "this reel has been burned already: use `redraw` on its folder"

test "a burned reel isn't burned again" with scenarios {
  with_burned_reel(() => {
    expect_refusal("burn revised first/reel.y4m -o second", burned_already)
  })
}

type Pick = Int where 0 <= it <= 5
type Spelling = plain | dotted | doubled | roundabout | absolute

// Each makes a new folder from an earlier one.
type Step = burn(Pick, Spelling) | redraw(Pick) | remove(Pick)

fn reel_in(folder: Str, spelling: Spelling) -> Text {
  match spelling {
    :plain => "{folder}/reel.y4m"
    :dotted => "./{folder}/./reel.y4m"
    :doubled => "{folder}//reel.y4m"
    :roundabout => "first/../{folder}/reel.y4m"
    :absolute => "/here/{folder}/reel.y4m"
  }
}

test "however a take was made from earlier ones, it comes off to the clean picture" (
  steps: List<Step>,
) with scenarios {
  with_burned_reel(() => {
    expect_success("remove first -o clean")
    var takes: List<Text> = ["first"], clean: List<Text> = ["clean"]
    for number, step in steps.first_items(5) {
      out = "take{number}"
      match step {
        :burn(pick, spelling) => {
          folder = (takes + clean)[pick % (takes.size + clean.size)]
          burn = run_command("burn revised {reel_in(folder, spelling)} -o {out}")
          if clean.has(folder) { expect burn == CommandResult {} }
          if read_file_bytes("{out}/reel.y4m") is not none { takes.push(out) }
        }
        :redraw(pick) => {
          expect_success("redraw cues {takes[pick % takes.size]} -o {out}")
          takes.push(out)
        }
        :remove(pick) => {
          expect_success("remove {takes[pick % takes.size]} -o {out}")
          clean.push(out)
        }
      }
    }

    for folder in takes {
      expect_success("remove {folder} -o {folder}_off")
      expect contents("{folder}_off/reel.y4m") == raw
    }
  })
}
