// Which sheets the commands refuse, and how timecodes, hits and fermatas are drawn.
import server/scenarios { CommandResult, run_command, write_file }
import ../main {
  contents, expect_refusal, expect_success, gray, refusal, with_burned_reel, with_tool,
}

const note_for_count = "line 3: that looks like a note or a meter: give the tempo in beats a minute, as in `tempo 120` or `tempo 3/8=80`"

// Each sheet, and the message that refuses it.
const wrong_sheets: List<(Text, Text)> = [
  // Taken as written, this would run 16 times too fast.
  (
    "9 streamer\n1 tempo 4=120\n",
    "line 2: write the note with a slash, as in `1/4=120` for quarter notes",
  ),
  ("1 tempo 120\n2 meter 6/8\n2 tempo 3/8=1/4\n", note_for_count),
  ("1 tempo 120\n2 meter 6/8\n2 tempo 6/8\n", note_for_count),
  (
    "1 tempo 120\n2 hit 48f\n3 hit 145f",
    "line 3: this hit is too late to meet, even at half the written tempo",
  ),
  (
    "1 tempo 120\n2 hit 23f",
    "line 2: this hit is too early to meet, even at twice the written tempo",
  ),
  (
    "1 tempo 120\nreel 01:00:00;00",
    "line 2: drop-frame timecode needs a frame rate that rounds to 30 or 60",
  ),
  (
    "1 tempo 120\nreel 01:00:00:01\n01:00:00:00 flash",
    "line 3: this timecode is before the reel's",
  ),
  (
    "1 tempo 120\n01:00:00:00 flash\nstart 01:00:00:00",
    "line 2: a timecode needs a line that gives frame 0's, such as `reel 01:00:00:00`",
  ),
  (
    "1 tempo 120\n1:2 fermata 1s\n2:2.5 fermata 1s\n",
    "line 3: a fermata can only be on a whole beat, such as 4 or 4:3",
  ),
  (
    "1 tempo 120\n2:1 fermata 1s\n3 flash\n2 fermata 2s\n",
    "line 4: an earlier line has already set this",
  ),
  (
    "1 tempo 120\n2 fermata 1f\n3 fermata 0s\n",
    "line 3: expected a length above 0, such as `fermata 3s` or `fermata 72f`",
  ),
]

test "each command refuses a wrong sheet by its line, and leaves nothing" with scenarios {
  (text, message) = wrong_sheets[each(0..wrong_sheets.size)]
  command = each(
    "plan bad --rate 24",
    "plan bad --rate 24000/1001",
    "burn bad raw -o out",
    "redraw bad first -o out",
  )

  with_burned_reel(() => {
    write_file("bad", text)
    expect_refusal(command, message)
  })
}

test "streamers that need more lanes than the picture has are refused" with scenarios {
  with_tool(() => {
    write_file("crowded", "1 tempo 720\n1:2 streamer 2f red\n1 streamer 0f\n")
    message = "line 2: the streamers here need 2 lanes, but the picture has room for 1"
    expect_refusal("burn crowded - -o take", message, input: gray(3))
  })
}

test "a locked cue past the reel's end is refused, but a hit isn't" with scenarios {
  text =
    "reel 00:59:59:22\n1 tempo 120\n2 hit 01:00:02:00\n01:00:00:00 flash\n01:00:00:01 streamer\n"
  with_tool(() => {
    write_file("spots", text)
    expect run_command("burn spots - -o take --frames 3", input: gray(3))
      == refusal(1, "line 5: this cue lands on frame 3, but the reel ends before frame 3")
    expect run_command("burn spots - -o take --frames 4", input: gray(4)) == CommandResult {}
  })
}

test "a cue that a fermata puts past the reel's end is refused, but a fermata isn't"
    with scenarios {
  with_tool(() => {
    write_file("held", "1 tempo 1440\n9 fermata 1s\n1 fermata 3f\n1:1.5 flash\n1:2 flash\n")
    expect_refusal(
      "burn held - -o take",
      "line 5: this cue lands on frame 3, but the reel ends before frame 3",
      input: gray(3),
    )
    expect run_command("burn held - -o take", input: gray(4)) == CommandResult {}
  })
}

// Expects a burn and a redraw of the sheet to give the same film as a burn of `by_hand`.
fn expect_drawn_as(text: Str, by_hand: Str) {
  with_burned_reel(() => {
    write_file("sheet", text)
    write_file("by_hand", by_hand)
    expect_success("burn by_hand raw -o expected")
    expect_success("burn sheet raw -o burned")
    expect_success("redraw sheet first -o redrawn")
    expect contents("burned/reel.y4m") == contents("expected/reel.y4m")
    expect contents("redrawn/reel.y4m") == contents("expected/reel.y4m")
  })
}

test "a sheet with timecode and a hit draws as one that was worked out by hand" with scenarios {
  spotted = """
    reel 00:59:59:20
    start 00:59:59:22
    1 tempo 720
    2 hit 01:00:00:04
    2 streamer 6f red
    01:00:00:06 streamer 6f
    2:3 flash
    """
  by_hand = """
    start 2f
    1 tempo 960000/1001
    2 tempo 720
    2 streamer 6f red
    2:2 streamer 6f
    2:3 flash
    """
  expect_drawn_as(spotted, by_hand)
}

test "a fermata draws as a slow tempo that was worked out by hand" with scenarios {
  rest = "1 tempo 720\n1:2.5 flash\n1:4 streamer 6f red\n"
  expect_drawn_as(rest + "1:2 fermata 6f", rest + "1:2 tempo 240000/1001\n1:3 tempo 720")
}
