// A burned reel is a folder of two files. This names them, and checks the paths that lead to them.
import io
import system
import ./covered_file

// As Literals, they go into a path as if they were written there. A Str would count as data, and a
// link by that name would be denied before the checks below could look at it.
pub const reel_name: Literal = "reel.y4m"    // The film with its overlays, for any player.
pub const covered_name: Literal = "covered"  // The pixels that the overlays cover.

pub fn open_reel(folder: Path) -> io.Reader { open_inside(folder, "{folder}/{reel_name}") }
pub fn open_covered(folder: Path) -> io.Reader { open_inside(folder, "{folder}/{covered_name}") }

// Refuses a link that leads out of the folder. The limits in package.stet let any file be read, so
// nothing else would.
fn open_inside(folder: Path, file: Path) -> io.Reader {
  input = io.reader(file)
  if not io.is_within(file, folder) { fail io.error(file, :denied) }
  input
}

pub data BurnedAlready {}

pub BurnedAlready is Shown {
  fn text(self) -> Text {
    "this reel has been burned already: use `redraw` on its folder"
  }
}

// Fails if this file is a burned folder's reel, or a link to one.
pub fn check_unburned(name: system.Setting) {
  file: Path = "{name}"
  if is_reel_of("{name.parent_folder()}", file)
      or (folder_of_linked_reel(file) is some(folder) and is_reel_of(folder, file)) {
    fail BurnedAlready {}
  }
}

// Whether the file is the folder's reel, and this program wrote the `covered` beside it.
fn is_reel_of(folder: Path, file: Path) -> Bool {
  covered: Path = "{folder}/{covered_name}"
  io.is_same_file(file, "{folder}/{reel_name}")
    and io.stat(covered)?.kind == :file
    and covered_file.has_signature(io.reader(covered))
}

// Returns none unless the file is a link that leads to a file with the reel's name.
fn folder_of_linked_reel(file: Path) -> Path? {
  if io.stat_no_follow(file)?.kind != :link { return none }

  // A link to a pipe, as /dev/stdin may be, leads to no path.
  target = io.real_path(file) catch io.Error { reason: :missing, .. } { return none }
  folder = try target.strip_suffix("/{reel_name}")

  // A real path is only text, which becomes a Path by being named inside the root. `inside` can't
  // name the root itself, which is the folder of /reel.y4m.
  root: Path = "/"
  if folder.is_empty() { root } else { root.inside(folder.trim_prefix("/")) }
}
