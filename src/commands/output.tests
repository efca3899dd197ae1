// An output folder is whole or absent, and never takes the place of anything.
import server/scenarios {
  check_all_or_nothing, check_concurrent, read_file_bytes, run_command, start_command,
}
import ../main {
  expect_no_new_files, expect_success, noise, raw, refusal, with_burned_reel, with_tool,
}

test "nothing is overwritten" with scenarios {
  with_tool(() => {
    expect_success("burn cues raw -o first")
    expect run_command("burn cues raw -o first") == refusal(2, "first: it already exists")
    expect run_command("burn cues raw -o raw") == refusal(2, "raw: it already exists")
    expect run_command("remove first -o first/covered")
      == refusal(2, "first/covered: it already exists")
  })
}

test "a burn that can't be finished leaves nothing" with scenarios {
  with_tool(() => {
    expect run_command("burn cues - -o first", input: noise(12))
      == refusal(1, "line 4: this cue lands on frame 12, but the reel ends before frame 12")
    expect run_command("burn cues - -o first", input: raw[..raw.size - 1])
      == refusal(1, "the reel is cut short or damaged at frame 12")
    expect run_command("burn cues cues -o first")
      == refusal(1, "the reel isn't in the YUV4MPEG2 format")
    expect read_file_bytes("first/reel.y4m") is none and read_file_bytes("first/covered") is none
  })
}

test "Ctrl-C leaves no hidden copy of the film" with scenarios {
  with_tool(() => expect_no_new_files(() => {
    burn = start_command("burn cues - -o out")
    burn.type_bytes(noise(5))
    expect burn.wait_for_exit(1s) is none
    burn.signal(:int)
    expect burn.wait_for_exit(1s) == 130
  }))
}

// The commands that write, once there's a burned reel called `first`.
table Writing | arguments: Str {
  burn        | "burn cues raw -o out"
  redraw      | "redraw revised first -o out"
  remove      | "remove first -o out"
}

test "whatever fails, the output is whole or absent" with scenarios {
  with_burned_reel(() => check_all_or_nothing(each(Writing.all).arguments))
}

test "of two commands with the same output, only one writes it" with scenarios {
  (first, second) = (each(Writing.all), each(Writing.all))
  with_burned_reel(() => check_concurrent(first.arguments, second.arguments, busy: ["busy"]))
}
