// Draws marks on a frame while saving what they cover, and takes them off again.
//
// A frame's record is the CRC-64 of its FRAME line and original samples, and then a patch for each
// mark, in the order they were drawn. All numbers are little-endian. A patch is:
//
//   4 x 2 bytes  the left, top, right and bottom of the mark's area, in pixels
//   8 bytes      the size of the rest
//   the rest     each plane's samples in that area, packed, as they were just before the mark
//
// So patches are put back in reverse, and doing so needs no cue sheet and no knowledge of drawing.
import crc
import cursor
import ./marks { Mark }
import ./patches
import ./picture { Area, Shape }
import ./reel { Frame }

// The record is damaged, or isn't the one that was made with this frame.
pub data Mismatch {}

// Draws the marks, and returns the frame's record.
pub fn cover(edit frame: Frame, shape: Shape, all_marks: [Mark]) -> List<u8> {
  require frame.samples.size == shape.frame_size()

  planes = shape.planes()
  var record = List<u8>()
  record.put_le64(checksum(frame))
  for mark in all_marks {
    for edge in [mark.area.left, mark.area.top, mark.area.right, mark.area.bottom] {
      record.put_le16(edge)
    }

    saved = patches.save(frame.samples, planes, mark.area)
    record.put_le64(u64(saved.size))
    record.extend(saved)
    patches.paint(edit frame.samples, planes, mark)
  }

  record
}

// Puts the frame back as it was before `cover` made this record.
pub fn uncover(edit frame: Frame, shape: Shape, record: [u8]) fails Mismatch {
  require frame.samples.size == shape.frame_size()
  claim if succeeds { record.le64(0) == checksum(frame) }

  expected = record.le64(0) else fail Mismatch {}
  found = read_patches(record[8..], shape) catch _ { fail Mismatch {} }
  planes = shape.planes()
  for patch in reverse found {
    patches.put_back(edit frame.samples, planes, patch.area, patch.packed) catch _ {
      fail Mismatch {}
    }
  }

  if checksum(frame) != expected { fail Mismatch {} }
}

fn checksum(frame: Frame) -> u64 { crc.crc64(crc.crc64(0, frame.line), frame.samples) }

type Patch { area: Area, packed: [u8] }

fn read_patches(bytes: [u8], shape: Shape) -> List<Patch> {
  var rest = cursor.new(bytes), found = List<Patch>()
  while not rest.is_at_end() {
    (left, top, right, bottom) = (rest.le16(), rest.le16(), rest.le16(), rest.le16())
    if left >= right or top >= bottom { fail Mismatch {} }
    area = Area { left, top, right, bottom }
    if not shape.contains(area) { fail Mismatch {} }
    size = Int.of(rest.le64()) else fail Mismatch {}
    found.push(Patch { area, packed: rest.bytes(size) })
  }

  found
}
