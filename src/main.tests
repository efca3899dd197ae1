// These tests run the real main on a simulated machine.
import server/scenarios { CommandResult, run_command, write_file }

const cues = """
  start 2f
  1 tempo 720
  2 streamer 6f red
  2:2 streamer 6f
  2 flash
  """

fn with_tool(scene: fn()) {
  scenarios.run(main, autostart: false, files: [("cues", cues)], scene)
}

fn refusal(exit_code: Int, message: Str) -> CommandResult {
  CommandResult { exit_code, stderr: "streamers: {message}\n" }
}

test "plan lists each cue's frame" with scenarios {
  expected = """
    place        frame  cue
    2               10  red streamer from frame 4, in lane 1 of 2
    2               10  flash
    2:2             12  white streamer from frame 6, in lane 2 of 2

    """
  with_tool(() => {
    expect run_command("plan cues --rate 24000/1001") == CommandResult { stdout: expected }
  })
}

test "plan says what's wrong with its input" with scenarios {
  with_tool(() => {
    write_file("bad", "1 tempo 60\n2:5 flash")
    expect run_command("plan bad --rate 24")
      == refusal(1, "line 2: that bar doesn't have so many beats")
    expect run_command("plan lost --rate 24") == refusal(2, "lost: no such file or folder")
    expect run_command("plan cues --rate 0")
      == refusal(2, "--rate takes a number above 0, such as 25 or 24000/1001")
  })
}
