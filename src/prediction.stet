// Turns a rectangle of samples into codes that are mostly small, and back.
//
// Each sample is predicted from its neighbors to the left and above, as in JPEG-LS. The errors
// 0, -1, 1, -2… have the codes 0, 1, 2, 3…
import ./picture { Side }

pub spec fn codes_of(samples: [u8], width: Side) -> [u8] {
  opaque

  claim are_codes_of(result, samples, width)

  range_list(0, samples.size).map(at => code_at(samples, width, at))
}

pub spec fn are_codes_of(codes: [u8], samples: [u8], width: Side) -> Bool {
  codes.size == samples.size
    and every at in 0..samples.size { codes[at] == code_at(samples, width, at) }
}

spec fn code_at(samples: [u8], width: Side, at: Int) -> u8 {
  opaque

  require 0 <= at < samples.size

  if at == 0 { return samples[0] }
  if at < width { return to_code(samples[at], samples[at - 1]) }
  if at % width == 0 { return to_code(samples[at], samples[at - width]) }
  inner_code(samples, width, at)
}

spec fn inner_code(samples: [u8], width: Side, at: Int) -> u8 {
  require width < at < samples.size

  to_code(samples[at], predict(samples[at - 1], samples[at - width], samples[at - width - 1]))
}

// Follows an edge if the three neighbors show one, and otherwise their slope.
inline fn predict(left: u8, above: u8, corner: u8) -> u8 {
  (low, high) = (min(left, above), max(left, above))
  low +% high -% min(max(corner, low), high)
}

inline fn to_code(sample: u8, predicted: u8) -> u8 {
  claim from_code(result, predicted) == sample by bits

  error = sample -% predicted
  (error <<% 1) ^ (u8(0) -% (error >> 7))
}

inline fn from_code(code: u8, predicted: u8) -> u8 {
  predicted +% ((code >> 1) ^ (u8(0) -% (code & 1)))
}

pub simd fn to_codes(samples: [u8], width: Side) -> List<u8> {
  claim are_codes_of(result, samples, width)

  var codes = List.filled(samples.size, u8(0))
  if samples.is_empty() { return codes }

  codes[0] = samples[0]
  for at in 1..width { codes[at] = to_code(samples[at], samples[at - 1]) }

  // One loop over all the other rows stays in vectors even if they're as narrow as a streamer. It
  // gets each row's first code wrong, and the next loop puts those right.
  for at in width + 1..samples.size {
    predicted = predict(samples[at - 1], samples[at - width], samples[at - width - 1])
    codes[at] = to_code(samples[at], predicted)
  }

  for at in width..samples.size by width {
    invariant every i in 0..min(at, samples.size) { codes[i] == code_at(samples, width, i) }
    invariant every i in at + 1..samples.size { codes[i] == inner_code(samples, width, i) }

    proof rest_of_row(at, width)
    codes[at] = to_code(samples[at], samples[at - width])
  }

  codes
}

// Turns codes into samples where they lie.
pub fn from_codes(edit samples: [u8], width: Side) {
  claim every original: List<u8> {
    if are_codes_of(old samples, original, width) { samples == original }
  }

  if samples.is_empty() { return }

  for at in 1..width {
    invariant every original: List<u8> {
      if are_codes_of(old samples, original, width) { is_restored_to(at, samples, original, width) }
    }

    samples[at] = from_code(samples[at], samples[at - 1])
  }

  for at in width..samples.size by width {
    invariant every original: List<u8> {
      if are_codes_of(old samples, original, width) { is_restored_to(at, samples, original, width) }
    }

    spec before = samples
    restore_row(samples[at - width..at], edit samples[at..at + width])
    prove every original: List<u8> {
      if is_restored_to(at, before, original, width) {
        is_restored_to(at + width, samples, original, width)
      }
    } by {
      next_row_has_codes(at, before, original, width)
    }
  }
}

inline fn restore_row(above: [u8], edit row: [u8]) {
  require above.size == row.size, row.size > 0
  claim every original: List<u8> {
    if are_row_codes(old row, original, above) { row == original }
  }

  var left = above[0], corner = above[0]
  for x in 0..row.size {
    invariant corner == above[max(x - 1, 0)] and left == if x == 0 { above[0] } else { row[x - 1] }

    // The rest of the row still holds codes.
    invariant every i in x..row.size { row[i] == (old row)[i] }
    invariant every original: List<u8> {
      if are_row_codes(old row, original, above) {
        every i in 0..x { row[i] == original[i] }
      }
    }

    left = from_code(row[x], predict(left, above[x], corner))
    corner = above[x]
    row[x] = left
  }
}

spec fn is_restored_to(end: Int, mixed: [u8], original: [u8], width: Side) -> Bool {
  mixed.size == original.size and every i in 0..mixed.size {
    mixed[i] == if i < end { original[i] } else { code_at(original, width, i) }
  }
}

spec fn are_row_codes(codes: [u8], row: [u8], above: [u8]) -> Bool {
  codes.size == row.size and above.size == row.size and every x in 0..row.size {
    codes[x] == to_code(
      row[x],
      if x == 0 { above[0] } else { predict(row[x - 1], above[x], above[x - 1]) },
    )
  }
}

proof fn next_row_has_codes(at: Int, mixed: [u8], original: [u8], width: Side) {
  require is_restored_to(at, mixed, original, width),
    at % width == 0,
    width <= at <= mixed.size - width
  claim are_row_codes(mixed[at..at + width], original[at..at + width], mixed[at - width..at])
}

proof fn rest_of_row(first: Int, width: Side) {
  require first >= 0, first % width == 0
  claim every at in first + 1..first + width { at % width == at - first }
}
