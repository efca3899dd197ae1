// What `remove`, `redraw` and `remove --salvage` do with a burned folder that has changed.
import server/scenarios { CommandResult, read_file_bytes, run_command, write_file }
import ../main {
  contents, expect_success, frame_size, gray, header, noise, raw, raw_frames, refusal,
  with_burned_reel, with_tool,
}

fn changed(frame: Int) -> Text {
  "frame {frame} can't be restored: it or its covered pixels have changed"
}

fn unrestored(frames: [Int]) -> Text {
  frames
    .map(frame => "streamers: frame {frame} can't be restored, and is left as it stands\n")
    .join("")
}

// Returns where a frame of `raw`, or of a burn of it, begins. That's where a shorter reel would
// end.
fn start_of(frame: Int) -> Int { noise(frame).size }

// Returns where each frame's record is in `covered`, and its size.
fn records_in(covered: [u8]) -> List<(Int, Int)> {
  var entries = List<(Int, Int)>(), at = covered.find_or_end('\n') + 1
  while covered.le64(at) is some(size) and size > 0 {
    entries.push((at + 8, Int(size)))
    at += 8 + Int(size)
  }

  copy entries[1..]  // The first is the reel's header.
}

// Burns the reel, changes one of the folder's files, and expects both commands to refuse it.
fn expect_refusal_after(file: Str, message: Str, change: fn(edit List<u8>)) {
  with_tool(() => {
    expect_success("burn cues raw -o first")
    var bytes = contents("first/{file}")
    change(edit bytes)
    write_file("first/{file}", bytes)

    expect run_command("remove first -o restored") == refusal(1, message)
    expect run_command("redraw cues first -o second") == refusal(1, message)
    expect read_file_bytes("restored/reel.y4m") is none
      and read_file_bytes("second/reel.y4m") is none
  })
}

test "a burned reel that was edited is refused" with scenarios {
  match each(0..5) {
    0 => expect_refusal_after("reel.y4m", changed(0), (edit bytes) => {
      bytes[start_of(0) + "FRAME\n".size] ^= 1
    })
    1 => expect_refusal_after("reel.y4m", changed(1), (edit bytes) => {
      bytes[start_of(1) + "FRAME I".size] = 't'
    })
    2 => expect_refusal_after(
      "reel.y4m",
      changed(raw_frames),
      (edit bytes) => bytes.extend(noise(1)[header.size..]),
    )
    3 => expect_refusal_after(
      "reel.y4m",
      "the burned reel has lost its frames from 12 on",
      (edit bytes) => bytes.truncate(start_of(12)),
    )
    else => expect_refusal_after(
      "reel.y4m",
      "the covered pixels were saved from a reel with another header",
      (edit bytes) => { bytes[header.size - 2] = 'x' },
    )
  }
}

test "damaged covered pixels are refused" with scenarios {
  cut_short = "the file of covered pixels is cut short or damaged"
  match each(0..4) {
    0 => expect_refusal_after(
      "covered",
      "the file `covered` isn't in a format that this program wrote",
      (edit bytes) => bytes.clear(),
    )
    1 => expect_refusal_after("covered", cut_short, (edit bytes) => bytes.truncate(bytes.size - 8))
    // A huge size.
    2 => expect_refusal_after("covered", cut_short, (edit bytes) => { bytes[27] = 0x7f })
    else => expect_refusal_after("covered", changed(raw_frames - 1), (edit bytes) => {
      bytes[bytes.size - 12] ^= 0xff
    })
  }
}

test "one changed byte doesn't lock away the rest of the reel" with scenarios {
  with_tool(() => {
    write_file("late", "start 1s\n1 tempo 120\n")
    expect run_command("burn late - -o take", input: gray(4)) == CommandResult {}
    expect run_command("remove take -o - --salvage") == CommandResult { stdout: gray(4) }

    damaged = gray(1) + "FRAME\n~~~X~~~~" + "FRAME\n~~~~~~~~".repeat(2)
    write_file("take/reel.y4m", damaged)
    expect run_command("remove take -o - --salvage")
      == CommandResult { exit_code: 3, stdout: damaged, stderr: unrestored([1]) }
    expect run_command("remove take -o -")
      == CommandResult { ..refusal(1, changed(1)), stdout: gray(1) }
  })
}

type Burned = Int where 0 <= it < raw_frames
type Flip = u8 where it > 0
data Damage { frame: Burned, is_in_picture: Bool, at: u16, bits: Flip }

test "salvage gives each frame as it was, or names it and leaves it as it stands" (
  damages: List<Damage>,
) with scenarios {
  with_burned_reel(() => {
    var film = contents("first/reel.y4m"), covered = contents("first/covered")
    (starts, records) =
      (List.filled_by(raw_frames + 1, frame => start_of(frame)), records_in(covered))
    for damage in damages {
      if damage.is_in_picture {
        film[starts[damage.frame + 1] - 1 - damage.at % frame_size] ^= damage.bits
      } else {
        (at, size) = records[damage.frame]
        covered[at + damage.at % size] ^= damage.bits
      }
    }

    write_file("first/reel.y4m", film)
    write_file("first/covered", covered)
    salvage = run_command("remove first -o out --salvage")
    var expected = copy header.bytes, named = List<Int>()
    for frame in 0..raw_frames {
      is_named = salvage.stderr.contains(unrestored([frame]))
      if is_named { named.push(frame) }
      expected.extend((if is_named { film } else { raw })[starts[frame]..starts[frame + 1]])
    }

    expect salvage == CommandResult {
      exit_code: if named.is_empty() { 0 } else { 3 },
      stderr: unrestored(named),
    }

    expect contents("out/reel.y4m") == expected

    // It gives up on no sound frame, and first on the one where a plain `remove` stops.
    expect named.all(frame => damages.any(damage => damage.frame == frame))
    expect run_command("remove first -o plain")
      == if named.first() is some(frame) { refusal(1, changed(frame)) } else { CommandResult {} }
  })
}
