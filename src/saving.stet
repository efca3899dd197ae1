// Saves each command's output as a new folder, which appears whole or not at all. Unlike a plain
// file's save, a folder's never replaces what another run has put there meanwhile.
import file_changes { Spool }
import file_trees
import io
import system
import ./burned_folder { covered_name, reel_name }
import ./covered_file
import ./covering
import ./footage { BurnedReel, Footage }
import ./overlay { Overlay }
import ./reel { Frame }
import ./sheet { Sheet }

// A tree's files are written one after the other, so the covered pixels wait in a spool, which
// moves to a temporary file at this size.
const spool_memory = 16 << 20

// Makes a new folder with the footage burned to this sheet. It fails if anything has that name.
pub fn save_burned(edit footage: Footage, music: Sheet, folder: Path) {
  claim if succeeds and old footage.reel().length is some(stated) {
    footage.reel().frames_read == stated.frames.value()
  }

  var overlay = Overlay(music, footage.reel().format)
  if footage.reel().length is some(stated) and stated.count() is some(frames) {
    overlay.check_cues_within(frames)
  }

  file_changes.spool_with(io.temp_folder(), spool_memory, (edit covered) => {
    file_trees.save_tree_with(folder, tree_options(), (edit tree) => {
      tree.add_file(reel_name, add => burn(edit footage, edit overlay, edit covered, add))
      tree.add_file(covered_name, add => {
        var at: Size = 0
        while covered.next(edit at) is some(piece) { add(piece) }
      })
    })
  })
}

// Makes a new folder with just the restored reel. `salvage` and `name` are `BurnedReel.restore`'s.
pub fn save_restored(edit burned: BurnedReel, salvage: Bool, name: fn(Int), folder: Path) {
  file_trees.save_tree_with(folder, tree_options(), (edit tree) => {
    tree.add_file(reel_name, add => burned.restore(salvage, name, add))
  })
}

fn tree_options() -> system.TreeOptions {
  system.TreeOptions { max_total_bytes: Size.largest(), mode: 0o666 }
}

fn burn<E>(
  edit footage: Footage,
  edit overlay: Overlay,
  edit covered: Spool,
  add: fn([u8]) fails E,
) {
  claim if succeeds and old footage.reel().length is some(stated) {
    footage.reel().frames_read == stated.frames.value()
  }

  add(footage.reel().header)
  covered_file.add_start(edit covered, footage.reel().header)

  var frame = Frame {}
  while footage.next(edit frame) {
    // allow(slow-guard): checking a mark's area costs far less than drawing it.
    record = covering.cover(edit frame, footage.reel().format.shape, overlay.next())
    covered_file.add_entry(edit covered, record)
    add(frame.line)
    add(frame.samples)
  }

  overlay.finish()
  covered_file.add_end(edit covered)
}
