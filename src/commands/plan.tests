// What `plan` prints, and how it reads `--rate`.
import server/scenarios { CommandResult, run_command, write_file }
import ../main { refusal, with_tool }

test "plan lists each cue's frame" with scenarios {
  expected = """
    place        frame  cue
    2               10  red streamer from frame 4, in lane 1 of 2
    2               10  flash
    2:2             12  white streamer from frame 6, in lane 2 of 2

    """
  with_tool(() => {
    expect run_command("plan cues --rate 24000/1001") == CommandResult { stdout: expected }
  })
}

test "plan says what's wrong with its input" with scenarios {
  with_tool(() => {
    write_file("bad", "1 tempo 60\n2:5 flash")
    expect run_command("plan bad --rate 24")
      == refusal(1, "line 2: that bar doesn't have so many beats")
    expect run_command("plan lost --rate 24") == refusal(2, "lost: no such file or folder")
    expect run_command("plan cues --rate 0")
      == refusal(2, "--rate takes a number above 0, such as 25 or 24000/1001")
  })
}

test "a tempo may be in whole notes, breves, or a note that's a decimal" with scenarios {
  expected = """
    place        frame  cue
    2               48  flash
    3               72  flash
    4              120  flash
    5              144  flash

    """
  with_tool(() => {
    tempos = "1 tempo 1=30\n2 tempo 2/1=30\n3 tempo 0.25=120\n4 tempo 3/2=40\n"
    write_file("long", "{tempos}2 flash\n3 flash\n4 flash\n5 flash\n")
    expect run_command("plan long --rate 24") == CommandResult { stdout: expected }
  })
}

test "a tempo may still be a fraction from 10 up, or a small decimal" with scenarios {
  expected = """
    place        frame  cue
    222          12042  flash
    222:3        13421  flash

    """
  with_tool(() => {
    write_file(
      "slow",
      "1 tempo 264/2\n222 flash\n222 tempo 1/4=20/2\n222:2 tempo 1.5\n222:3 flash\n",
    )
    expect run_command("plan slow --rate 2997/100") == CommandResult { stdout: expected }
  })
}

test "a rate's nickname puts cues where the film does" with scenarios {
  (rate, text, rows) = each(
    (
      "23.98",
      "17 flash\n125 flash\n659 flash\n",
      "17             697  flash\n125           5406  flash\n659          28684  flash\n",
    ),
    ("29.970", "222 flash\n", "222          12043  flash\n"),
    ("2997/100", "222 flash\n", "222          12042  flash\n"),
  )

  with_tool(() => {
    write_file("long", "1 tempo 132\n{text}")
    expect run_command("plan long --rate {rate}")
      == CommandResult { stdout: "place        frame  cue\n{rows}" }
  })
}

fn nearest(top: Int, bottom: Int) -> Int { (2 * top + bottom) / (2 * bottom) }

fn planned_frame(rate: Str) -> Int? {
  (try run_command("plan far --rate {rate}").stdout.words().get(4)).to_int()
}

// People call a rate of N x 1000/1001 by its value to two or three places. A cue a million seconds
// in tells apart any two rates here.
test "--rate is taken as written, unless it's a decimal that people call a slowed rate by"
    with scenarios {
  nominal = each(24, 30, 48, 60, 120)
  called = [nearest(nominal * 1_000_000, 1001), 10 * nearest(nominal * 100_000, 1001)]
  with_tool(() => {
    write_file("far", "1 tempo 240\n1000001 flash\n")
    for thousandths in called[0] - 10..=called[0] + 10 {
      as_written = thousandths * 1000
      meant = if called.has(thousandths) {
        nearest(nominal * 1_000_000_000, 1001)
      } else {
        as_written
      }

      decimal = "{thousandths / 1000}.{(thousandths % 1000).zero_pad(3)}"
      for rate in [decimal, "0{decimal}00", decimal.trim_suffix("0")] {
        expect planned_frame(rate) == meant
      }

      expect planned_frame("{decimal}00000000000000000001") == as_written
      expect planned_frame("{thousandths}/1000") == as_written
      burn = run_command("burn far - -o out", input: "YUV4MPEG2 W4 H2 F{thousandths}:1000\n")
      expect burn.stderr.contains("lands on frame {as_written},")
    }
  })
}

test "a chain of streamers shares three lanes, in a sheet whose lines end at CR" with scenarios {
  expected = """
    place        frame  cue
    1:2             13  red streamer from frame -37, in lane 1 of 3
    1:4             38  blue streamer from frame 13, in lane 3 of 3
    2               50  green streamer from frame 0, in lane 2 of 3
    2:2             63  white streamer from frame 51, in lane 1 of 1
    4              150  yellow streamer from frame 125, in lane 1 of 1

    """
  with_tool(() => {
    first = "1 tempo 120  # main title\r1:2 streamer red\r2 streamer green\r"
    write_file("chain", first + "1:4 streamer 1s blue\r2:2 streamer 12f\r4 streamer 1s yellow\r")
    expect run_command("plan chain --rate 25") == CommandResult { stdout: expected }
  })
}

test "cues between a fermata and a hit follow both" with scenarios {
  expected = """
    place        frame  cue
    1                0  tempo 96.000
    1:2             15  fermata until frame 87
    1:3             87  flash
    1:4            102  white streamer from frame 78, in lane 1 of 1
    2              117  hit, then tempo 120.000
    2:2            129  flash

    """
  with_tool(() => {
    music = "1 tempo 120\n1:2 fermata 3s\n2 hit 117f\n"
    write_file("held", music + "1:3 flash\n1:4 streamer 1s\n2:2 flash\n")
    expect run_command("plan held --rate 24") == CommandResult { stdout: expected }
  })
}
