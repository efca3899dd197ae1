// A burned reel is a folder of two files, which appears whole or not at all:
//
//   reel.y4m  the film with its overlays, for any player
//   covered   the pixels that the overlays cover
//
// `covered` is a signature line and then entries, each after its size in 8 bytes, little-endian.
// They're the reel's header line, a record for each frame (see covering.stet), and an empty one.
import error
import file_changes { Spool }
import file_trees
import io
import system
import ./covering
import ./overlay { Overlay }
import ./reading
import ./reel { Frame, Length, Reel }
import ./sheet { Sheet }

const signature = "streamers covered 1\n"

// A tree's files are written one after the other, so the covered pixels wait in a spool, which
// moves to a temporary file at this size.
const spool_memory = 16 << 20

pub type Error =
  | unknown_format
  | other_reel
  | cut_short
  | mismatch(frame: Int)
  | lost_frames(from: Int)
  | burned_already

pub Error is Shown {
  fn text(self) -> Text {
    match self {
      :unknown_format => "the file `covered` isn't in a format that this program wrote"
      :other_reel => "the covered pixels were saved from a reel with another header"
      :cut_short => "the file of covered pixels is cut short or damaged"
      :mismatch(frame) => "frame {frame} can't be restored: it or its covered pixels have changed"
      :lost_frames(from) => "the burned reel has lost its frames from {from} on"
      :burned_already => "this reel has been burned already: use `redraw` on its folder"
    }
  }
}

// Fails if this file is a burned folder's reel, or a link to one.
pub fn check_unburned(name: system.Setting) {
  file: Path = "{name}"
  if is_reel_of("{name.parent_folder()}", file)
      or (folder_of_linked_reel(file) is some(folder) and is_reel_of(folder, file)) {
    fail Error.burned_already
  }
}

// Whether the file is the folder's reel.y4m, and this program wrote the `covered` beside it.
fn is_reel_of(folder: Path, file: Path) -> Bool {
  if not io.is_same_file(file, "{folder}/reel.y4m") { return false }
  if io.stat("{folder}/covered")?.kind != :file { return false }
  var covered = io.reader("{folder}/covered")
  reading.is_next(edit covered, signature)
}

// Returns none unless the file is a link that leads to a reel.y4m.
fn folder_of_linked_reel(file: Path) -> Path? {
  if io.stat_no_follow(file)?.kind != :link { return none }

  // A link to a pipe, as /dev/stdin may be, leads to no path.
  target = io.real_path(file) catch io.Error { reason: :missing, .. } { return none }
  root: Path = "/"
  root.inside((try target.strip_suffix("/reel.y4m")).trim_prefix("/")) else root
}

// Frames with no overlays: a raw reel's, or a burned one's as they're restored.
pub type Footage { reel: Reel, covered: io.Reader? }

pub fn Footage.of_raw(take input: io.Reader, take length: Length? = none) -> Footage {
  Footage { reel: Reel(input, length), covered: none }
}

pub fn Footage.of_burned(folder: Path) -> Footage {
  reel = Reel(reader_inside(folder, "{folder}/reel.y4m"))
  var covered = reader_inside(folder, "{folder}/covered")
  if not reading.is_next(edit covered, signature) { fail Error.unknown_format }
  covered.skip(signature.size)
  if read_entry(edit covered) != reel.header { fail Error.other_reel }
  Footage { reel, covered }
}

// Refuses a link that leads out of the folder.
fn reader_inside(folder: Path, file: Path) -> io.Reader {
  input = io.reader(file)
  if not io.is_within(file, folder) { fail io.error(file, :denied) }
  input
}

fn Footage.next(edit self, edit frame: Frame) -> Bool {
  if @covered is none { return @reel.next(edit frame) }

  number = @reel.frames_read
  record = @next_burned(edit frame) else return false
  covering.uncover(edit frame, @reel.format.shape, record) catch _ { fail Error.mismatch(number) }
  true
}

// Reads a burned frame as it stands, and returns its record, or none at the end of the reel.
fn Footage.next_burned(edit self, edit frame: Frame) -> List<u8>? {
  number = @reel.frames_read
  has_frame = @reel.next(edit frame)
  edit covered = @covered else panic("the reel is a burned one")
  record = read_entry(edit covered)
  if has_frame and record.is_empty() { fail Error.mismatch(number) }
  if not has_frame and not record.is_empty() { fail Error.lost_frames(number) }
  if has_frame { record } else { none }
}

// Passes `add` the bytes of the reel as it was before any burning.
pub fn Footage.write<E>(edit self, add: fn([u8]) fails E) {
  add(@reel.header)
  var frame = Frame {}
  while @next(edit frame) {
    add(frame.line)
    add(frame.samples)
  }
}

// As `write`, for a burned reel. A frame that can't be restored is passed on as it stands, once
// `name` has been given its number.
pub fn Footage.salvage<E>(edit self, name: fn(Int), add: fn([u8]) fails E) {
  add(@reel.header)
  var frame = Frame {}
  while @next_burned(edit frame) is some(record) {
    if not covering.salvage(edit frame, @reel.format.shape, record) { name(@reel.frames_read - 1) }
    add(frame.line)
    add(frame.samples)
  }
}

// Makes a new folder with the footage burned to this sheet. It fails if anything has that name.
pub fn save(edit footage: Footage, music: Sheet, folder: Path) {
  claim if succeeds and old footage.reel.length is some(stated) {
    footage.reel.frames_read == stated.frames.value()
  }

  var marks = Overlay(music, footage.reel.format)
  if footage.reel.length is some(stated) and stated.count() is some(frames) {
    marks.check_cues_within(frames)
  }

  file_changes.spool_with(io.temp_folder(), spool_memory, (edit covered) => {
    file_trees.save_tree_with(folder, tree_options(), (edit tree) => {
      tree.add_file("reel.y4m", add => burn(edit footage, edit marks, edit covered, add))
      tree.add_file("covered", add => {
        var at: Size = 0
        while covered.next(edit at) is some(piece) { add(piece) }
      })
    })
  })
}

// Makes a new folder with just the reel that `write` gives. Unlike a plain file's save, a folder's
// never replaces what another run has put there meanwhile.
pub fn save_restored<E>(folder: Path, write: fn(fn([u8]) fails error.Error) fails E) {
  file_trees.save_tree_with(folder, tree_options(), (edit tree) => {
    tree.add_file("reel.y4m", add => write(add))
  })
}

fn tree_options() -> system.TreeOptions {
  system.TreeOptions { max_total_bytes: Size.largest(), mode: 0o666 }
}

fn burn<E>(edit footage: Footage, edit marks: Overlay, edit covered: Spool, add: fn([u8]) fails E) {
  claim if succeeds and old footage.reel.length is some(stated) {
    footage.reel.frames_read == stated.frames.value()
  }

  add(footage.reel.header)
  covered.add(signature)
  add_entry(edit covered, footage.reel.header)

  var frame = Frame {}
  while footage.next(edit frame) {
    // allow(slow-guard): checking a mark's area costs far less than drawing it.
    add_entry(edit covered, covering.cover(edit frame, footage.reel.format.shape, marks.next()))
    add(frame.line)
    add(frame.samples)
  }

  marks.finish()
  add_entry(edit covered, [])
}

fn add_entry(edit covered: Spool, entry: [u8]) {
  covered.add(u64(entry.size).le_bytes())
  covered.add(entry)
}

fn read_entry(edit covered: io.Reader) -> List<u8> {
  var bytes = List<u8>()
  if not reading.exactly(edit covered, 8, edit bytes) { fail Error.cut_short }
  size = Int.of(bytes.load_le64(0)) else fail Error.cut_short
  if not reading.exactly(edit covered, size, edit bytes) { fail Error.cut_short }
  bytes
}
