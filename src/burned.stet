// Reads and saves burned folders, each of which appears whole or not at all.
import error
import file_changes { Spool }
import file_trees
import io
import system
import ./burned_folder { covered_name, reel_name }
import ./covered_file { Records }
import ./covering
import ./overlay { Overlay }
import ./reel { Frame, Length, Reel }
import ./sheet { Sheet }

// A tree's files are written one after the other, so the covered pixels wait in a spool, which
// moves to a temporary file at this size.
const spool_memory = 16 << 20

pub type Error = mismatch(frame: Int) | lost_frames(from: Int)

pub Error is Shown {
  fn text(self) -> Text {
    match self {
      :mismatch(frame) => "frame {frame} can't be restored: it or its covered pixels have changed"
      :lost_frames(from) => "the burned reel has lost its frames from {from} on"
    }
  }
}

// Frames with no overlays: a raw reel's, or a burned one's as they're restored.
pub type Footage { reel: Reel, covered: Records? }

pub fn Footage.of_raw(take input: io.Reader, take length: Length? = none) -> Footage {
  Footage { reel: Reel(input, length), covered: none }
}

pub fn Footage.of_burned(folder: Path) -> Footage {
  reel = Reel(burned_folder.open(folder, reel_name))
  covered = Records(burned_folder.open(folder, covered_name), reel.header)
  Footage { reel, covered }
}

fn Footage.next(edit self, edit frame: Frame) -> Bool {
  if @covered is none { return @reel.next(edit frame) }

  number = @reel.frames_read
  record = @next_burned(edit frame) else return false
  covering.uncover(edit frame, @reel.format.shape, record) catch _ { fail Error.mismatch(number) }
  true
}

// Reads a burned frame as it stands, and returns its record, or none at the end of the reel.
fn Footage.next_burned(edit self, edit frame: Frame) -> List<u8>? {
  number = @reel.frames_read
  has_frame = @reel.next(edit frame)
  edit covered = @covered else panic("the reel is a burned one")
  record = covered.next()
  if has_frame and record is none { fail Error.mismatch(number) }
  if not has_frame and record is not none { fail Error.lost_frames(number) }
  record
}

// Passes `add` the bytes of the reel as it was before any burning.
pub fn Footage.write<E>(edit self, add: fn([u8]) fails E) {
  add(@reel.header)
  var frame = Frame {}
  while @next(edit frame) {
    add(frame.line)
    add(frame.samples)
  }
}

// As `write`, for a burned reel. A frame that can't be restored is passed on as it stands, once
// `name` has been given its number.
pub fn Footage.salvage<E>(edit self, name: fn(Int), add: fn([u8]) fails E) {
  add(@reel.header)
  var frame = Frame {}
  while @next_burned(edit frame) is some(record) {
    if not covering.salvage(edit frame, @reel.format.shape, record) { name(@reel.frames_read - 1) }
    add(frame.line)
    add(frame.samples)
  }
}

// Makes a new folder with the footage burned to this sheet. It fails if anything has that name.
pub fn save(edit footage: Footage, music: Sheet, folder: Path) {
  claim if succeeds and old footage.reel.length is some(stated) {
    footage.reel.frames_read == stated.frames.value()
  }

  var marks = Overlay(music, footage.reel.format)
  if footage.reel.length is some(stated) and stated.count() is some(frames) {
    marks.check_cues_within(frames)
  }

  file_changes.spool_with(io.temp_folder(), spool_memory, (edit covered) => {
    file_trees.save_tree_with(folder, tree_options(), (edit tree) => {
      tree.add_file(reel_name, add => burn(edit footage, edit marks, edit covered, add))
      tree.add_file(covered_name, add => {
        var at: Size = 0
        while covered.next(edit at) is some(piece) { add(piece) }
      })
    })
  })
}

// Makes a new folder with just the reel that `write` gives. Unlike a plain file's save, a folder's
// never replaces what another run has put there meanwhile.
pub fn save_restored<E>(folder: Path, write: fn(fn([u8]) fails error.Error) fails E) {
  file_trees.save_tree_with(folder, tree_options(), (edit tree) => {
    tree.add_file(reel_name, add => write(add))
  })
}

fn tree_options() -> system.TreeOptions {
  system.TreeOptions { max_total_bytes: Size.largest(), mode: 0o666 }
}

fn burn<E>(edit footage: Footage, edit marks: Overlay, edit covered: Spool, add: fn([u8]) fails E) {
  claim if succeeds and old footage.reel.length is some(stated) {
    footage.reel.frames_read == stated.frames.value()
  }

  add(footage.reel.header)
  covered_file.add_start(edit covered, footage.reel.header)

  var frame = Frame {}
  while footage.next(edit frame) {
    // allow(slow-guard): checking a mark's area costs far less than drawing it.
    record = covering.cover(edit frame, footage.reel.format.shape, marks.next())
    covered_file.add_entry(edit covered, record)
    add(frame.line)
    add(frame.samples)
  }

  marks.finish()
  covered_file.add_end(edit covered)
}
