// Draws marks on a frame while saving what they cover, and takes them off again.
//
// A frame's record is the CRC-64 of its FRAME line and original samples, and then a patch for each
// mark, in the order they were drawn. All numbers are little-endian. A patch is:
//
//   4 x 2 bytes  the left, top, right and bottom of the mark's area, in pixels
//   8 bytes      the size of the rest
//   the rest     each plane's samples in that area, packed, as they were just before the mark
//
// So patches are put back in reverse, and doing so needs no cue sheet and no knowledge of drawing.
import crc
import cursor
import ./marks { Mark }
import ./packing
import ./picture { Area, Shape }
import ./reel { Frame }

// The record is damaged, or isn't the one that was made with this frame.
pub data Mismatch {}

// Draws the marks, and returns the frame's record.
pub fn cover(edit frame: Frame, shape: Shape, all_marks: [Mark]) -> List<u8> {
  require frame.samples.size == shape.frame_size()

  var record = List<u8>(), before = List<u8>()
  record.put_le64(checksum(frame))
  for mark in all_marks {
    for edge in [mark.area.left, mark.area.top, mark.area.right, mark.area.bottom] {
      record.put_le16(edge)
    }

    record.put_le64(0)
    start = record.size
    for plane in shape.planes() {
      area = plane.samples_under(mark.area)
      before.clear()
      for y in Int(area.top)..area.bottom {
        edit row = frame.samples[plane.index(area.left, y)..plane.index(area.right, y)]
        before.extend(row)
        mark.paint(plane, area.left, y, edit row)
      }

      record.extend(packing.pack(before, area.width()))
    }

    record.store_le64(start - 8, u64(record.size - start))
  }

  record
}

// Puts the frame back as it was before `cover` made this record.
pub fn uncover(edit frame: Frame, shape: Shape, record: [u8]) fails Mismatch {
  require frame.samples.size == shape.frame_size()
  claim if succeeds { record.le64(0) == checksum(frame) }

  expected = record.le64(0) else fail Mismatch {}
  patches = read_patches(record[8..], shape) catch _ { fail Mismatch {} }
  for patch in reverse patches { put_back(edit frame.samples, shape, patch) }
  if checksum(frame) != expected { fail Mismatch {} }
}

fn checksum(frame: Frame) -> u64 { crc.crc64(crc.crc64(0, frame.line), frame.samples) }

type Patch { area: Area, packed: [u8] }

fn read_patches(bytes: [u8], shape: Shape) -> List<Patch> {
  var rest = cursor.new(bytes), patches = List<Patch>()
  while not rest.is_at_end() {
    (left, top, right, bottom) = (rest.le16(), rest.le16(), rest.le16(), rest.le16())
    if left >= right or top >= bottom { fail Mismatch {} }
    area = Area { left, top, right, bottom }
    if not shape.contains(area) { fail Mismatch {} }
    size = Int.of(rest.le64()) else fail Mismatch {}
    patches.push(Patch { area, packed: rest.bytes(size) })
  }

  patches
}

fn put_back(edit samples: [u8], shape: Shape, patch: Patch) {
  var used = 0
  for plane in shape.planes() {
    area = plane.samples_under(patch.area)
    var before = List.filled(area.width() * area.height(), u8(0))
    used += packing.unpack(patch.packed[used..], area.width(), edit before) catch _ {
      fail Mismatch {}
    }

    for down in 0..area.height() {
      (to, from) = (plane.index(area.left, area.top + down), down * area.width())
      samples[to..to + area.width()].copy_from(before[from..from + area.width()])
    }
  }

  if used != patch.packed.size { fail Mismatch {} }
}
