// Burning a reel, redrawing it and taking the overlays off again.
import server/scenarios { CommandResult, read_file_bytes, remove_file, run_command, write_file }
import ../main {
  contents, expect_refusal, expect_success, header, raw, refusal, with_burned_reel, with_tool,
}

test "removing the overlays restores every byte" with scenarios {
  with_tool(() => {
    expect run_command("burn cues - -o first", input: raw) == CommandResult {}
    expect contents("first/reel.y4m") != raw and contents("first/reel.y4m").size == raw.size
    expect_success("remove first -o restored")
    expect contents("restored/reel.y4m") == raw
  })
}

test "a reel with no frames" with scenarios {
  with_tool(() => {
    write_file("quiet", "1 tempo 60")
    expect run_command("burn quiet - -o first", input: header) == CommandResult {}
    expect run_command("remove first -o -") == CommandResult { stdout: header }
  })
}

test "a stripe has its rim on a picture 16 pixels wide" with scenarios {
  start = "YUV4MPEG2 W16 H2 F24:1 Cmono\n"
  frame = "FRAME\n" + "~".repeat(32)
  with_tool(() => {
    write_file("brief", "start 2f\n1 tempo 120\n1 streamer 2f\n1 end\n")
    write_file("film", start + frame.repeat(3))
    expect_success("burn brief film -o take --frames 3")

    row: List<u8> = [126, 126, 126, 126, 126, 126, 16, 235, 235, 16, 126, 126, 126, 126, 126, 126]
    at = start.size + frame.size
    expect contents("take/reel.y4m")[at..at + frame.size] == concat(["FRAME\n", row, row])
  })
}

test "a redraw needs no original, and matches a fresh burn" with scenarios {
  with_tool(() => {
    write_file("revised", "1 tempo 500\n2 streamer 9f green\n1:2 flash")
    expect_success("burn cues raw -o first")
    expect_success("burn revised raw -o fresh")
    remove_file("raw")

    expect_success("redraw revised first -o second")
    expect contents("second/reel.y4m") != contents("first/reel.y4m")
    expect contents("second/reel.y4m") == contents("fresh/reel.y4m")
    expect contents("second/covered") == contents("fresh/covered")
    expect_success("remove second -o restored")
    expect contents("restored/reel.y4m") == raw
  })
}

// Returns a reel with a frame of each of these letters. The counter covers all of so tiny a
// picture.
fn lettered(letters: Str) -> Text {
  frames = letters.char_list().map(letter => "FRAME\n" + "{letter}".repeat(8))
  "YUV4MPEG2 W4 H2 F24:1 Cmono\n" + frames.join("")
}

test "a picture that's all covered comes back from `covered` alone, unless it has lost a frame"
    with scenarios {
  with_tool(() => {
    write_file("a.cues", "1 tempo 720\n1:2 streamer 2f red\n")
    write_file("clean/reel.y4m", lettered("abc"))
    write_file("clean/covered", "Scenes that are covered so far\n")
    expect_success("burn a.cues clean/reel.y4m -o take")

    write_file("b.cues", "1 tempo 1440\n1:2 flash\n")
    write_file("clean/reel.y4m", "The original is gone.\n")
    expect_success("redraw b.cues take -o take2")
    expect run_command("redraw b.cues take2 -o take") == refusal(2, "take: it already exists")

    write_file("take2/reel.y4m", lettered("XYZ"))
    expect run_command("remove take2 -o -") == CommandResult { stdout: lettered("abc") }

    write_file("take2/reel.y4m", lettered("XY"))
    lost = refusal(1, "the burned reel has lost its frames from 2 on")
    expect run_command("remove take2 -o - --salvage")
      == CommandResult { ..lost, stdout: lettered("ab") }
  })
}

const burned_already = "this reel has been burned already: use `redraw` on its folder"

test "a burned reel isn't burned again" with scenarios {
  with_burned_reel(() => {
    expect_refusal("burn revised first/reel.y4m -o second", burned_already)
  })
}

type Pick = Int where 0 <= it <= 5
type Spelling = plain | dotted | doubled | roundabout | absolute

// Each makes a new folder from an earlier one.
type Step = burn(Pick, Spelling) | redraw(Pick) | remove(Pick)

fn reel_in(folder: Str, spelling: Spelling) -> Text {
  match spelling {
    :plain => "{folder}/reel.y4m"
    :dotted => "./{folder}/./reel.y4m"
    :doubled => "{folder}//reel.y4m"
    :roundabout => "first/../{folder}/reel.y4m"
    :absolute => "/here/{folder}/reel.y4m"
  }
}

test "however a take was made from earlier ones, it comes off to the clean picture" (
  steps: List<Step>,
) with scenarios {
  with_burned_reel(() => {
    expect_success("remove first -o clean")
    var takes: List<Text> = ["first"], clean: List<Text> = ["clean"]
    for number, step in steps.first_items(5) {
      out = "take{number}"
      match step {
        :burn(pick, spelling) => {
          folder = (takes + clean)[pick % (takes.size + clean.size)]
          burn = run_command("burn revised {reel_in(folder, spelling)} -o {out}")
          if clean.has(folder) { expect burn == CommandResult {} }
          if read_file_bytes("{out}/reel.y4m") is not none { takes.push(out) }
        }
        :redraw(pick) => {
          expect_success("redraw cues {takes[pick % takes.size]} -o {out}")
          takes.push(out)
        }
        :remove(pick) => {
          expect_success("remove {takes[pick % takes.size]} -o {out}")
          clean.push(out)
        }
      }
    }

    for folder in takes {
      expect_success("remove {folder} -o {folder}_off")
      expect contents("{folder}_off/reel.y4m") == raw
    }
  })
}
