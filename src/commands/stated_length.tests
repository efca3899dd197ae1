// `burn --frames N`.
import server/scenarios { CommandResult, run_command, start_command, write_file }
import ../main {
  contents, expect_no_new_files, expect_refusal, gray, header, noise, one_flash, raw, refusal,
  with_tool,
}

test "--frames takes only a whole number in digits, at least 1" with scenarios {
  length = each("0", "00", "-4", "+4", "4.0", "8/2", "4f", "1e3", "0x4", "1_0", "four", "")
  with_tool(() => {
    expect run_command("burn cues raw -o take --frames={length}")
      == refusal(2, "--frames takes a whole number in digits, at least 1 (see --help)")
  })
}

test "a pipe that stops between frames isn't taken for the whole film" with scenarios {
  with_tool(() => {
    write_file("early", one_flash)
    expect_refusal(
      "burn early - -o take --frames 240",
      "the reel has 100 frames, but --frames says 240",
      input: gray(100),
    )
  })
}

test "a short reel's message has both counts, wherever it's cut" with scenarios {
  (film, stated, message) = each(
    (gray(1000), "1001", "the reel has 1000 frames, but --frames says 1001"),
    (gray(0), "1", "the reel has 0 frames, but --frames says 1"),
    (
      gray(1),
      "18446744073709551617",
      "the reel has 1 frame, but --frames says 18446744073709551617",
    ),
    (
      gray(2) + "FRAME\n~~",
      "9",
      "the reel is cut short or damaged at frame 2, and --frames says 9",
    ),
    (gray(2) + "FRA", "9", "the reel is cut short or damaged at frame 2, and --frames says 9"),
  )

  with_tool(() => {
    write_file("early", one_flash)
    expect run_command("burn early - -o take --frames {stated}", input: film) == refusal(1, message)
  })
}

test "a reel that's cut before its last cue is reported as short" with scenarios {
  with_tool(() => {
    expect run_command("burn cues - -o take --frames 13", input: noise(5))
      == refusal(1, "the reel has 5 frames, but --frames says 13")
  })
}

test "a reel that's too long is refused, and the right length comes off again" with scenarios {
  with_tool(() => {
    write_file("early", one_flash)
    expect run_command("burn early - -o take --frames 3", input: gray(4))
      == refusal(1, "--frames says 3, but the reel has more than 3")
    expect run_command("burn early - -o take --frames 4", input: gray(4)) == CommandResult {}
    expect run_command("remove take -o -") == CommandResult { stdout: gray(4) }
  })
}

test "a reel that's too long is refused while its pipe is still open" with scenarios {
  with_tool(() => expect_no_new_files(() => {
    burn = start_command("burn cues - -o take --frames 13")
    burn.type_bytes(raw)
    expect burn.wait_for_exit(1s) is none  // Only the pipe's end shows that there's no more.
    burn.type_text("FRAME\n")
    expect burn.wait_for_exit(1s) == 1
    expect burn.stderr().contains("more than 13")
  }))
}

test "the earliest cue past a stated length is refused before any frame is read" with scenarios {
  (stated, message) = each(
    (1, "line 3: this cue lands on frame 12, but the reel ends before frame 1"),
    (12, "line 3: this cue lands on frame 12, but the reel ends before frame 12"),
    (13, "line 2: this cue lands on frame 48, but the reel ends before frame 13"),
    (48, "line 2: this cue lands on frame 48, but the reel ends before frame 48"),
    (49, "the reel is cut short or damaged at frame 0, and --frames says 49"),
  )

  with_tool(() => {
    write_file("late", "1 tempo 120\n2 flash\n1:2 streamer\n1 flash\n")
    write_file("torn", gray(0) + "FRAME\n~~")
    expect_refusal("burn late torn -o take --frames {stated}", message)
  })
}

test "a cue past a stated length is refused without waiting for a pipe's frames" with scenarios {
  with_tool(() => {
    burn = start_command("burn cues - -o take --frames 12")
    burn.type_text(header)
    expect burn.wait_for_exit(1s) == 1 and burn.stderr().contains("line 4")
  })
}

type Few = Int where 0 <= it <= 12
type Stated = Int where 1 <= it <= 12

fn burn_film(folder: Str, options: Str, is_piped: Bool) -> CommandResult {
  if not is_piped { return run_command("burn early film -o {folder} {options}") }
  run_command("burn early - -o {folder} {options}", input: contents("film"))
}

test "a burn of a stated length gives the usual folder if the reel has it, and else none" (
  stated: Stated,
  other: Few,
  is_piped: Bool,
) with scenarios {
  with_tool(() => {
    write_file("early", one_flash)
    for frames in [stated - 1, stated + 1, other] {
      if frames == stated { continue }
      write_file("film", noise(frames))
      expect_no_new_files(() => {
        expect burn_film("take", "--frames {stated}", is_piped).exit_code == 1
      })
    }

    write_file("film", noise(stated))
    expect burn_film("take", "--frames {stated}", is_piped) == CommandResult {}
    expect burn_film("plain", "", is_piped) == CommandResult {}
    expect contents("take/reel.y4m") == contents("plain/reel.y4m")
    expect contents("take/covered") == contents("plain/covered")
  })
}
