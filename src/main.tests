// The tests in commands/ run the real main on a simulated machine, with these helpers. Only this
// file can start main, so the one test that needs another machine is here too.
import random
import server/scenarios { CommandResult, main_host, read_file_bytes, run_command, write_file }

const cues = """
  start 2f
  1 tempo 720
  2 streamer 6f red
  2:2 streamer 6f
  2 flash
  """

pub const header = "YUV4MPEG2 W17 H11 F24000:1001 C420jpeg XNOTE=kept\n"
pub const frame_size = 17 * 11 + 2 * 9 * 6

// Returns a reel of noise. One of its frames has a tag.
pub fn noise(frames: Int) -> List<u8> {
  var bytes = copy header.bytes, rng = random.new(3)
  for number in 0..frames {
    bytes.extend(if number == 1 { "FRAME Ip\n" } else { "FRAME\n" })
    for _ in 0..frame_size { bytes.push(u8(rng.below(256))) }
  }

  bytes
}

pub const raw_frames = 13
pub const raw = noise(raw_frames)

// Returns a tiny gray reel.
pub fn gray(frames: Int) -> Text {
  "YUV4MPEG2 W4 H2 F24:1 Cmono\n" + "FRAME\n~~~~~~~~".repeat(frames)
}

pub const one_flash = "1 tempo 120\n1 flash\n"

// Runs the scene on a machine that has the files `cues` and `raw`.
pub fn with_tool(scene: fn()) {
  scenarios.run(main, autostart: false, files: [("cues", cues), ("raw", raw)], scene)
}

// As `with_tool`, with a burn of those in `first`, and another sheet in `revised`.
pub fn with_burned_reel(scene: fn()) {
  with_tool(() => {
    write_file("revised", "1 tempo 60\n1 flash")
    expect_success("burn cues raw -o first")
    scene()
  })
}

pub fn contents(path: Str) -> List<u8> { read_file_bytes(path) else panic("there's no {path}") }

pub fn expect_success(arguments: Str) { expect run_command(arguments) == CommandResult {} }

pub fn refusal(exit_code: Int, message: Str) -> CommandResult {
  CommandResult { exit_code, stderr: "streamers: {message}\n" }
}

// Every file on the machine, hidden or not.
fn file_names() -> List<Text> {
  var names = List<Text>()
  main_host().edit_disk(disk => { names = disk.files.keys().sorted() })
  names
}

pub fn expect_no_new_files(scene: fn()) {
  before = file_names()
  scene()
  expect file_names() == before
}

// Expects exit code 1 and this message, and that nothing is left behind.
pub fn expect_refusal(arguments: Str, message: Str, input: [u8] = []) {
  expect_no_new_files(() => {
    expect run_command(arguments, input: input) == refusal(1, message)
  })
}

const archive = embed "../test/archive/"

test "a folder that an earlier version burned still comes off" with scenarios {
  name = each("420", "422", "444", "mono")
  scenarios.run(main, autostart: false, files: archive, () => {
    expect_success("remove {name} -o restored")
    expect contents("restored/reel.y4m") == contents("{name}.y4m")

    write_file("revised", "1 tempo 720\n1:2 streamer green")
    expect_success("redraw revised {name} -o redrawn")
    expect_success("burn revised {name}.y4m -o fresh")
    expect contents("redrawn/reel.y4m") == contents("fresh/reel.y4m")
    expect contents("redrawn/covered") == contents("fresh/covered")
  })
}
