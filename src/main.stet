import cli
import error
import io
import sockets
import system
import ./burned_folder
import ./covered_file
import ./covering
import ./fitting
import ./footage { BurnedReel, Footage }
import ./overlay
import ./plan
import ./rates
import ./reel { Reel }
import ./saving
import ./schedule
import ./sheet { Sheet }
import ./timecode

// Burns a conductor's streamers, flashes and bar counts into YUV4MPEG2 film.
type Command =
  | plan(cues: cli.File, Plan)                          // list the frame that each cue lands on
  | burn(cues: cli.File, reel: cli.FileOrDash, Burn)    // draw the cues on a raw reel
  | redraw(cues: cli.File, burned: cli.File, ToFolder)  // draw revised cues on a burned reel
  | remove(burned: cli.File, Remove)                    // restore the raw reel from a burned one

data Plan {
  rate: Text,  // frames a second, such as 25 or 24000/1001
}

data Burn {
  out: cli.File,         // a new folder, for reel.y4m and the pixels that were covered
  frames: reel.Length?,  // fail unless the reel has just this many frames
}

data ToFolder {
  out: cli.File,  // a new folder, for reel.y4m and the pixels that were covered
}

data Remove {
  out: cli.FileOrDash,  // a new folder for reel.y4m, or - for standard output
  salvage: Bool,        // keep and name each frame that can't be restored, and exit with 3
}

Command is cli.Cli
Burn is cli.Cli { out as "-o --out FOLDER", frames as "--frames N" }
ToFolder is cli.Cli { out as "-o --out FOLDER" }
Remove is cli.Cli { out as "-o --out FOLDER" }
Plan is cli.Cli { rate as "--rate RATE" }

data BadRate {}

BadRate is Shown {
  fn text(self) -> Text { "--rate takes a number above 0, such as 25 or 24000/1001" }
}

fn read_sheet(cues: Path) -> Sheet { sheet.parse(io.read_text(cues)) }

fn print_plan(cues: Path, options: Plan) {
  rate = rates.parse(options.rate) else fail BadRate {}
  io.write_stdout(plan.report(read_sheet(cues), rate))
}

// Ctrl-C cancels the save, which then removes its unfinished folder. That's hidden, and can be as
// large as the film.
fn until_stopped<E>(save: fn() fails E) {
  (_, received) = sockets.until_signal([:int, :term, :hup], 5s, save)
  if received is some(signal) { Signals.exit_with_signal(signal) }
}

fn burn(cues: Path, raw: cli.FileOrDash, options: Burn) {
  music = read_sheet(cues)
  if raw.file() is some(file) { burned_folder.check_unburned(file.setting()) }
  var footage = Footage.raw(Reel(io.reader_or_stdin(raw.path()), options.frames))
  until_stopped(() => saving.save_burned(edit footage, music, options.out.path()))
}

fn redraw(cues: Path, folder: Path, to: ToFolder) {
  music = read_sheet(cues)
  var footage = Footage.burned(BurnedReel.open(folder))
  until_stopped(() => saving.save_burned(edit footage, music, to.out.path()))
}

// Returns the exit code.
fn remove(folder: Path, options: Remove) -> u8 {
  claim if not options.salvage { covering.salvage never called }

  var burned = BurnedReel.open(folder)
  if options.out.file() is some(out) {
    until_stopped(
      () => saving.save_restored(edit burned, options.salvage, name_unrestored, out.path())
    )
  } else {
    io.with_stdout(add => burned.restore(options.salvage, name_unrestored, add))
  }

  if burned.has_unrestored_frame { 3 } else { 0 }
}

fn name_unrestored(frame: Int) {
  Log.line("streamers: frame {frame} can't be restored, and is left as it stands")
}

// Returns the exit code, unless it fails.
fn run(command: Command) -> u8 {
  claim never uses covering.salvage except [remove]

  match command {
    :plan(cues, options) => print_plan(cues.path(), options)
    :burn(cues, raw, options) => burn(cues.path(), raw, options)
    :redraw(cues, folder, to) => redraw(cues.path(), folder.path(), to)
    :remove(folder, options) => return remove(folder.path(), options)
  }

  0
}

// A failure to save a folder has only the last part of its name.
fn Command.output_name(self) -> Str {
  match self {
    :plan(_, _) => "-"
    :burn(_, _, options) => options.out.text()
    :redraw(_, _, to) => to.out.text()
    :remove(_, options) => options.out.text()
  }
}

fn main() -> u8 {
  command = cli.read<Command>("streamers") catch e { return cli.report(e) }
  run(command) catch e {
    match e {
      io.Error(reason) => report(2, reason.unquoted())
      error.Error(reason) => report(2, "{command.output_name()}: {reason}")
      BadRate(reason) => report(2, reason.text())
      sheet.Error(reason) => report(1, reason.text())
      timecode.Error(reason) => report(1, reason.text())
      fitting.Unmet(reason) => report(1, reason.text())
      overlay.Undrawable(reason) => report(1, reason.text())
      reel.Error(reason) => report(1, reason.text())
      footage.Error(reason) => report(1, reason.text())
      burned_folder.BurnedAlready(reason) => report(1, reason.text())
      covered_file.Error(reason) => report(1, reason.text())
      schedule.OutOfReach(reason) => report(1, reason.text())
    }
  }
}

fn report(exit_code: u8, message: Str) -> u8 {
  io.report(exit_code, "streamers: {system.unquoted_line(message)}")
}
