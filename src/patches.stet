// Saves the samples in an area of a frame, paints over them, and puts them back.
//
// What's saved is each plane's samples in the area, packed, one plane after another.
import ./marks { Mark }
import ./packing { Damaged }
import ./picture { Area, Plane }

// Whether `saved` has what `samples` has in this area.
pub spec fn is_saved_from(saved: [u8], samples: [u8], planes: [Plane], pixels: Area) -> Bool {
  opaque
  any pieces: Pieces { pieces.make(saved, samples, planes, pixels) }
}

pub spec fn differ_only_in(a: [u8], b: [u8], planes: [Plane], pixels: Area) -> Bool {
  opaque
  a.size == b.size and every at in 0..a.size { a[at] == b[at] or is_under(at, planes, pixels) }
}

pub fn save(samples: [u8], planes: [Plane], pixels: Area) -> List<u8> {
  claim is_saved_from(result, samples, planes, pixels)

  var saved = List<u8>()
  spec var pieces = Pieces { packed: [] }
  for i, plane in planes {
    invariant pieces.make(saved, samples, planes[..i], pixels)

    area = plane.samples_under(pixels)
    packed = packing.pack(copy_out(samples, plane, area), area.width())
    saved.extend(packed)
    spec pieces = Pieces { packed: pieces.packed + [packed] }
  }

  saved
}

pub fn paint(edit samples: [u8], planes: [Plane], mark: Mark) {
  claim differ_only_in(samples, old samples, planes, mark.area)

  for plane in planes {
    area = plane.samples_under(mark.area)
    for down in 0..area.height() {
      start = plane.index(area.left, area.top + down)

      mark.paint(plane, area.left, area.top + down, edit samples[start..start + area.width()])
    }
  }
}

pub fn put_back(edit samples: [u8], planes: [Plane], pixels: Area, saved: [u8]) fails Damaged {
  claim every original: List<u8> {
    if is_saved_from(saved, original, planes, pixels)
        and differ_only_in(old samples, original, planes, pixels) {
      succeeds and samples == original
    }
  }

  var used = 0
  for i, plane in planes {
    invariant every original: List<u8> {
      every pieces: Pieces {
        if pieces.make(saved, original, planes, pixels)
            and differ_only_in(old samples, original, planes, pixels) {
          used == joined(pieces.packed[..i]).size
            and differ_only_in(samples, original, planes[i..], pixels)
        }
      }
    }

    area = plane.samples_under(pixels)
    prove every original: List<u8> {
      every pieces: Pieces {
        if pieces.make(saved, original, planes, pixels)
            and differ_only_in(old samples, original, planes, pixels) {
          used <= saved.size
            and saved[used..].starts_with(pieces.packed[i])
            and is_piece(pieces.packed[i], original, plane, area)
            and joined(pieces.packed[..i + 1]).size == used + pieces.packed[i].size
        }
      }
    }

    used += put_back_plane(edit samples, plane, area, saved[used..])
  }

  if used != saved.size { fail Damaged {} }
}

fn copy_out(samples: [u8], plane: Plane, area: Area) -> List<u8> {
  claim has_rows(result, samples, plane, area, area.height())

  var rows = List<u8>()
  rows.reserve(area.width() * area.height())
  for down in 0..area.height() {
    start = plane.index(area.left, area.top + down)
    rows.extend(samples[start..start + area.width()])
  }

  rows
}

// Returns how many bytes of `saved` this plane took.
fn put_back_plane(edit samples: [u8], plane: Plane, area: Area, saved: [u8]) -> Size {
  claim every original: List<u8> {
    every packed: List<u8> {
      if is_piece(packed, original, plane, area)
          and saved.starts_with(packed)
          and original.size == samples.size {
        succeeds
          and result == packed.size
          and mends_rows(old samples, samples, original, plane, area, area.height())
      }
    }
  }

  var rows = List.filled(area.width() * area.height(), u8(0))
  used = packing.unpack(saved, area.width(), edit rows)
  copy_in(edit samples, plane, area, rows)
  used
}

fn copy_in(edit samples: [u8], plane: Plane, area: Area, rows: [u8]) {
  claim every original: List<u8> {
    if has_rows(rows, original, plane, area, area.height()) and original.size == samples.size {
      mends_rows(old samples, samples, original, plane, area, area.height())
    }
  }

  for down in 0..area.height() {
    invariant every original: List<u8> {
      if has_rows(rows, original, plane, area, area.height()) and original.size == samples.size {
        mends_rows(old samples, samples, original, plane, area, down)
      }
    }

    (to, from) = (plane.index(area.left, area.top + down), down * area.width())
    samples[to..to + area.width()].copy_from(rows[from..from + area.width()])
  }
}

// ## Terms for the claims

// What's saved, divided into its planes.
spec data Pieces { packed: List<List<u8>> }

spec fn Pieces.make(self, saved: [u8], samples: [u8], planes: [Plane], pixels: Area) -> Bool {
  opaque
  saved == joined(@packed) and @packed.size == planes.size and every i, plane in planes {
    is_piece(@packed[i], samples, plane, plane.samples_under(pixels))
  }
}

spec fn joined(pieces: [List<u8>]) -> [u8] { pieces.flat_map(piece => piece) }

spec fn is_piece(packed: [u8], samples: [u8], plane: Plane, area: Area) -> Bool {
  opaque
  any rows: List<u8> {
    has_rows(rows, samples, plane, area, area.height())
      and packing.is_packing(packed, rows, area.width())
  }
}

// Whether `rows` is a copy of the area's first `count` rows.
spec fn has_rows(rows: [u8], samples: [u8], plane: Plane, area: Area, count: Int) -> Bool {
  opaque
  rows.size == count * area.width()
    and every down in 0..count { has_row(rows, samples, plane, area, down) }
}

spec fn has_row(rows: [u8], samples: [u8], plane: Plane, area: Area, down: Int) -> Bool {
  (from, to, width) = (down * area.width(), row_start(plane, area, down), area.width())
  0 <= from <= rows.size - width
    and 0 <= to <= samples.size - width
    and rows[from..from + width] == samples[to..to + width]
}

// Whether a change has put the area's first `count` rows right, and spoiled nothing.
spec fn mends_rows(
  before: [u8],
  after: [u8],
  original: [u8],
  plane: Plane,
  area: Area,
  count: Int,
) -> Bool {
  opaque
  before.size == original.size and after.size == original.size and every at in 0..original.size {
    if before[at] == original[at] or is_in_rows(at, plane, area, count) {
      after[at] == original[at]
    }
  }
}

spec fn is_under(at: Int, planes: [Plane], pixels: Area) -> Bool {
  any plane in planes {
    is_in_rows(at, plane, plane.samples_under(pixels), plane.samples_under(pixels).height())
  }
}

spec fn is_in_rows(at: Int, plane: Plane, area: Area, count: Int) -> Bool {
  any down in 0..count { is_in_row(at, plane, area, down) }
}

spec fn is_in_row(at: Int, plane: Plane, area: Area, down: Int) -> Bool {
  0 <= at - row_start(plane, area, down) < area.width()
}

spec fn row_start(plane: Plane, area: Area, down: Int) -> Int {
  plane.offset + (area.top + down) * plane.width + area.left
}
