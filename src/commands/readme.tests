// README.md's examples run as they're shown.
import server/scenarios { run_command, write_file }
import ../main { contents, expect_success, noise, with_tool }

const readme: [u8] = embed "../../README.md"
const chase: [u8] = embed "../../examples/chase.cues"
const spotting: [u8] = embed "../../examples/spotting.cues"
const fermata: [u8] = embed "../../examples/fermata.cues"

fn is_in_readme(block: Str) -> Bool {
  lines = block.lines().map(line => if line.is_empty() { copy "\n" } else { "    {line}\n" })
  readme.contains("\n\n{lines.join("")}\n")
}

test "the README's first example runs as it's written there" with scenarios {
  with_tool(() => {
    write_file("chase", chase)
    planned = run_command("plan chase --rate 24000/1001")
    expect planned.exit_code == 0 and is_in_readme(planned.stdout)
    expect is_in_readme(chase.utf8_lossy())

    write_file("film", noise(240))
    write_file("revised", chase.replace("tempo 132", "tempo 138"))
    expect_success("burn chase film -o take1")
    expect_success("redraw revised take1 -o take2")
    expect_success("remove take2 -o clean")
    expect contents("clean/reel.y4m") == contents("film")
  })
}

test "the README's spotting list runs as it's written there" with scenarios {
  with_tool(() => {
    write_file("spotting", spotting)
    write_file("film", noise(240))
    planned = run_command("plan spotting --rate 24000/1001")
    expect planned.exit_code == 0 and is_in_readme(planned.stdout)
    expect is_in_readme(spotting.utf8_lossy())
    expect_success("burn spotting film -o take")
  })
}

test "the README's fermata runs as it's written there" with scenarios {
  with_tool(() => {
    write_file("fermata", fermata)
    planned = run_command("plan fermata --rate 24")
    expect planned.exit_code == 0 and is_in_readme(planned.stdout)
    expect is_in_readme(fermata.utf8_lossy())
  })
}
