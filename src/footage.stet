// Reads frames with no overlays: a raw reel's, or a burned one's as they're restored.
import ./burned_folder
import ./covered_file { Records }
import ./covering
import ./reel { Frame, Reel }

pub type Error = mismatch(frame: Int) | lost_frames(from: Int)

pub Error is Shown {
  fn text(self) -> Text {
    match self {
      :mismatch(frame) => "frame {frame} can't be restored: it or its covered pixels have changed"
      :lost_frames(from) => "the burned reel has lost its frames from {from} on"
    }
  }
}

pub type Footage = raw(Reel) | burned(BurnedReel)

pub fn Footage.reel(self) -> read Reel {
  match self {
    :raw(raw) => raw
    :burned(burned) => burned.reel
  }
}

// Reads the next frame into `frame`, or returns false at the end of the reel.
pub fn Footage.next(edit self, edit frame: Frame) -> Bool {
  claim @reel().length == old @reel().length
  claim if succeeds and not result and @reel().length is some(stated) {
    @reel().frames_read == stated.frames.value()
  }

  match edit self {
    :raw(raw) => raw.next(edit frame)
    :burned(burned) => {
      record = burned.next_as_it_stands(edit frame) else return false
      burned.uncover(edit frame, record)
      true
    }
  }
}

pub type BurnedReel {
  reel: Reel,
  records: Records,
  pub readonly has_unrestored_frame: Bool = false,
}

pub fn BurnedReel.open(folder: Path) -> BurnedReel {
  reel = Reel(burned_folder.open_reel(folder))
  records = Records(burned_folder.open_covered(folder), reel.header)
  BurnedReel { reel, records }
}

// Passes `add` the bytes of the reel as it was before any burning. It fails at a frame that can't
// be restored, unless it's to salvage. Then it calls `name` with the frame's number, and passes the
// frame on as it stands.
pub fn BurnedReel.restore<E>(edit self, salvage: Bool, name: fn(Int), add: fn([u8]) fails E) {
  add(@reel.header)
  var frame = Frame {}
  while @next_as_it_stands(edit frame) is some(record) {
    if not salvage {
      @uncover(edit frame, record)
    } else if not covering.salvage(edit frame, @reel.format.shape, record) {
      @has_unrestored_frame = true
      name(@latest_frame())
    }

    add(frame.line)
    add(frame.samples)
  }
}

// Reads a frame with its overlays, and returns its record, or none at the end of the reel.
fn BurnedReel.next_as_it_stands(edit self, edit frame: Frame) -> List<u8>? {
  has_frame = @reel.next(edit frame)
  record = @records.next()
  if has_frame and record is none { fail Error.mismatch(@latest_frame()) }
  if not has_frame and record is not none { fail Error.lost_frames(@reel.frames_read) }
  record
}

fn BurnedReel.uncover(self, edit frame: Frame, record: [u8]) {
  covering.uncover(edit frame, @reel.format.shape, record) catch _ {
    fail Error.mismatch(@latest_frame())
  }
}

fn BurnedReel.latest_frame(self) -> Int { @reel.frames_read - 1 }
