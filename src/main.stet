import cli
import io
import system
import ./fraction { Fraction }
import ./playhead { Rate }
import ./schedule { Schedule }
import ./sheet

// Burns a conductor's streamers, flashes and bar counts into YUV4MPEG2 film.
type Command =
  | plan(cues: cli.File, Plan)  // list the frame that each cue lands on

data Plan {
  rate: Text,  // frames a second, such as 25 or 24000/1001
}

Command is cli.Cli
Plan is cli.Cli { rate as "--rate RATE" }

data BadRate {}

BadRate is Shown {
  fn text(self) -> Text { "--rate takes a number above 0, such as 25 or 24000/1001" }
}

fn plan(cues: Path, options: Plan) {
  rate = Rate.of(Fraction.parse(options.rate) else fail BadRate {}) else fail BadRate {}
  io.write_stdout(Schedule(sheet.parse(io.read_text(cues)), rate).report())
}

fn run(command: Command) {
  match command {
    :plan(cues, options) => plan(cues.path(), options)
  }
}

fn main() -> u8 {
  command = cli.read<Command>("streamers") catch e { return cli.report(e) }
  run(command) catch e {
    return match e {
      io.Error(reason) => report(2, reason.unquoted())
      BadRate(reason) => report(2, reason.text())
      sheet.Error(reason) => report(1, reason.text())
      schedule.OutOfReach(reason) => report(1, reason.text())
    }
  }

  0
}

fn report(exit_code: u8, message: Str) -> u8 {
  io.report(exit_code, "streamers: {system.unquoted_line(message)}")
}
