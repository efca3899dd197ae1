// Draws marks on a frame while saving what they cover, and takes them off again.
//
// A frame's record is the CRC-64 of its FRAME line and original samples, and then a patch for each
// mark, in the order they were drawn. All numbers are little-endian. A patch is:
//
//   4 x 2 bytes  the left, top, right and bottom of the mark's area, in pixels
//   8 bytes      the size of the rest
//   the rest     each plane's samples in that area, packed, as they were just before the mark
//
// So patches are put back in reverse, and doing so needs no cue sheet and no knowledge of drawing.
// Burned reels outlive their originals, so none of this may change (see test/archive/).
import crc
import cursor
import ./marks { Mark }
import ./patches
import ./picture { Area, Plane, Shape }
import ./reel { Frame }

// The record is damaged, or isn't the one that was made with this frame.
pub data Mismatch {}

// Uncovering undoes covering, for any frame and any pile of marks. It's here for its claim.
pub fn comes_off(original: Frame, shape: Shape, all_marks: [Mark]) -> Bool {
  claim succeeds and result

  var frame = copy original
  record = cover(edit frame, shape, all_marks)
  uncover(edit frame, shape, record)
  frame == original
}

// Draws the marks, and returns the frame's record.
pub fn cover(edit frame: Frame, shape: Shape, all_marks: [Mark]) -> List<u8> {
  require frame.samples.size == shape.frame_size()
  require every mark in all_marks { shape.contains(mark.area) }  // `uncover` refuses any other.
  claim frame.line == old frame.line and result.le64(0) == checksum(old frame)
  claim leads_back(result[8..], shape, frame.samples, old frame.samples)

  var record = List<u8>()
  record.put_le64(checksum(frame))
  draw(edit frame.samples, shape, all_marks, edit record)
  record
}

// Puts the frame back as it was before `cover` made this record.
pub fn uncover(edit frame: Frame, shape: Shape, record: [u8]) fails Mismatch {
  require frame.samples.size == shape.frame_size()
  claim if succeeds { record.le64(0) == checksum(frame) }
  claim every original: Frame {
    if original.line == old frame.line
        and record.le64(0) == checksum(original)
        and leads_back(record[8..], shape, old frame.samples, original.samples) {
      succeeds and frame == original
    }
  }

  expected = record.le64(0) else fail Mismatch {}
  undraw(edit frame.samples, shape, record[8..]) catch _ { fail Mismatch {} }
  if checksum(frame) != expected { fail Mismatch {} }
}

// As `uncover`, but where that fails, it returns false and leaves the frame as it stands.
pub fn salvage(edit frame: Frame, shape: Shape, record: [u8]) -> Bool {
  require frame.samples.size == shape.frame_size()
  claim if result { record.le64(0) == checksum(frame) } else { frame == old frame }
  claim every original: Frame {
    if original.line == old frame.line
        and record.le64(0) == checksum(original)
        and leads_back(record[8..], shape, old frame.samples, original.samples) {
      result and frame == original
    }
  }

  var restored = copy frame
  uncover(edit restored, shape, record) catch _ { return false }
  frame = restored
  true
}

fn checksum(frame: Frame) -> u64 { crc.crc64(crc.crc64(0, frame.line), frame.samples) }

fn draw(edit samples: [u8], shape: Shape, all_marks: [Mark], edit record: List<u8>) {
  proved require every mark in all_marks { shape.contains(mark.area) }
  claim record.starts_with(old record)
    and leads_back(record[old record.size..], shape, samples, old samples)

  planes = shape.planes()
  spec var pile = Pile { layers: [] }
  for mark in all_marks {
    invariant record == old record + bytes_of(pile.layers)
      and pile.lies_between(shape, samples, old samples)

    spec under = samples
    saved = patches.save(samples, planes, mark.area)
    write_patch(edit record, Patch { area: mark.area, saved })
    patches.paint(edit samples, planes, mark)
    spec layer = Layer { area: mark.area, saved, under }
    proof one_more_layer(pile, layer, shape, samples, old samples)
    spec pile = Pile { layers: pile.layers + [layer] }
  }
}

fn undraw(edit samples: [u8], shape: Shape, bytes: [u8]) {
  claim every original: List<u8> {
    if leads_back(bytes, shape, old samples, original) { succeeds and samples == original }
  }

  (planes, found) = (shape.planes(), read_patches(bytes, shape))
  for i, patch in reverse found {
    invariant every original: List<u8> {
      every pile: Pile {
        if bytes == bytes_of(pile.layers) and pile.lies_between(shape, old samples, original) {
          are_patches_of(found, pile.layers) and samples == pile.under(i, old samples)
        }
      }
    }

    patches.put_back(edit samples, planes, patch.area, patch.saved)
  }
}

type Patch { area: Area, saved: [u8] }

fn write_patch(edit record: List<u8>, patch: Patch) {
  claim record == old record + patch_bytes(patch.area, patch.saved)

  record.put_le16(patch.area.left)
  record.put_le16(patch.area.top)
  record.put_le16(patch.area.right)
  record.put_le16(patch.area.bottom)
  record.put_le64(u64(patch.saved.size))
  record.extend(patch.saved)
}

fn read_patch(edit input: cursor.Cursor) -> Patch {
  claim every layer: Layer {
    if (old input.rest).starts_with(patch_bytes(layer.area, layer.saved)) {
      succeeds
        and result.area == layer.area
        and result.saved == layer.saved
        and old input.rest == patch_bytes(layer.area, layer.saved) + input.rest
    }
  }

  (left, top, right, bottom) = (input.le16(), input.le16(), input.le16(), input.le16())
  if left >= right or top >= bottom { fail Mismatch {} }
  size = Int.of(input.le64()) else fail Mismatch {}
  Patch { area: Area { left, top, right, bottom }, saved: input.bytes(size) }
}

fn read_patches(bytes: [u8], shape: Shape) -> List<Patch> {
  claim every pile: Pile {
    if bytes == bytes_of(pile.layers) and pile.fits(shape) {
      succeeds and are_patches_of(result, pile.layers)
    }
  }

  var input = cursor.new(bytes), found = List<Patch>()
  while not input.is_at_end() {
    invariant every pile: Pile {
      if bytes == bytes_of(pile.layers) {
        found.size <= pile.layers.size
          and are_patches_of(found, pile.layers[..found.size])
          and input.rest == bytes_of(pile.layers[found.size..])
      }
    }

    patch = read_patch(edit input)
    if not shape.contains(patch.area) { fail Mismatch {} }
    found.push(patch)
  }

  found
}

// ## Terms for the claims

// Whether these patches lead from the burned samples back to the original ones.
spec fn leads_back(bytes: [u8], shape: Shape, burned: [u8], original: [u8]) -> Bool {
  opaque
  any pile: Pile {
    bytes == bytes_of(pile.layers) and pile.lies_between(shape, burned, original)
  }
}

// The marks as they were drawn, each with the whole frame's samples just before it.
spec data Pile { layers: List<Layer> }
spec data Layer { area: Area, saved: List<u8>, under: List<u8> }

spec fn Pile.lies_between(self, shape: Shape, burned: [u8], original: [u8]) -> Bool {
  opaque
  @fits(shape)
    and @under(0, burned) == original
    and every i, layer in @layers { layer.can_undo(@under(i + 1, burned), shape.planes()) }
}

spec fn Pile.fits(self, shape: Shape) -> Bool {
  every layer in @layers { shape.contains(layer.area) }
}

spec fn Pile.under(self, index: Int, burned: [u8]) -> [u8] {
  if @layers.get(index) is some(layer) { layer.under } else { burned }
}

spec fn Layer.can_undo(self, painted: [u8], planes: [Plane]) -> Bool {
  patches.is_saved_from(@saved, @under, planes, @area)
    and patches.differ_only_in(painted, @under, planes, @area)
}

spec fn are_patches_of(found: [Patch], layers: [Layer]) -> Bool {
  found.size == layers.size and every i, patch in found {
    patch.area == layers[i].area and patch.saved == layers[i].saved
  }
}

spec fn bytes_of(layers: [Layer]) -> [u8] {
  claim result.is_empty() == layers.is_empty()

  first = layers.first() else return []
  patch_bytes(first.area, first.saved) + bytes_of(layers[1..])
}

spec fn patch_bytes(area: Area, saved: [u8]) -> [u8] {
  opaque

  claim result.size == 16 + saved.size

  area.left.le_bytes()
    + area.top.le_bytes()
    + area.right.le_bytes()
    + area.bottom.le_bytes()
    + u64.wrap(min(saved.size, Size.largest())).le_bytes()
    + saved
}

proof fn one_more_layer(pile: Pile, layer: Layer, shape: Shape, burned: [u8], original: [u8]) {
  require pile.lies_between(shape, layer.under, original),
    shape.contains(layer.area),
    layer.can_undo(burned, shape.planes())
  claim Pile { layers: pile.layers + [layer] }.lies_between(shape, burned, original)
  claim bytes_of(pile.layers + [layer])
    == bytes_of(pile.layers) + patch_bytes(layer.area, layer.saved)

  bytes_are_appended(pile.layers, layer)
}

proof fn bytes_are_appended(layers: [Layer], layer: Layer) {
  claim bytes_of(layers + [layer]) == bytes_of(layers) + patch_bytes(layer.area, layer.saved)

  if layers.size > 0 { bytes_are_appended(layers[1..], layer) }
}
