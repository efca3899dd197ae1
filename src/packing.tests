import random

// Follows the format's description a sample and a bit at a time.
fn plain_pack(samples: [u8], width: Side) -> List<u8> {
  codes = List.filled_by(samples.size, at => plain_code(samples, width, at))
  var bits = List<Int>()
  for block in codes.chunks(32) {
    modes: List<Int> = if block.all(code => code == 0) { [0] } else { [8, 1, 2, 3, 4, 5, 6, 7] }
    bits.append(
      modes.map(mode => plain_block(block, mode)).min_by(it => it.size) else panic("no mode")
    )
  }

  bits.chunks(8).map(byte => u8(List.filled_by(byte.size, i => byte[i] << i).sum()))
}

fn plain_code(samples: [u8], width: Side, at: Int) -> Int {
  if at == 0 { return samples[0] }
  predicted = if at < width {
    Int(samples[at - 1])
  } else if at % width == 0 {
    Int(samples[at - width])
  } else {
    (left, above) = (Int(samples[at - 1]), Int(samples[at - width]))
    [left, above, left + above - samples[at - width - 1]].sorted()[1]
  }

  error = (Int(samples[at]) - predicted + 128).floor_mod(256) - 128
  if error >= 0 { 2 * error } else { -2 * error - 1 }
}

fn plain_block(codes: [Int], mode: Int) -> List<Int> {
  var bits = low(mode, 4)
  for code in codes {
    if mode == 8 {
      bits.append(low(code, 8))
    } else if mode > 0 {
      bits.append(List.filled(code >> (mode - 1), 0) + [1] + low(code, mode - 1))
    }
  }

  bits
}

fn low(number: Int, count: Int) -> List<Int> { List.filled_by(count, i => (number >> i) & 1) }

fn check(samples: [u8], width: Side) {
  bytes = pack(samples, width)
  expect bytes == plain_pack(samples, width)
  expect bytes.size <= samples.size + samples.size.ceil_div(64)

  var restored = List.filled(samples.size, u8(0xaa))
  expect unpack(concat([bytes, "more"]), width, edit restored) == bytes.size
  expect restored == samples
}

type Few = Int where 1 <= it <= 40

test "any samples match the plain version, and come back" (samples: List<u8>, width: Few) {
  check(samples[..samples.size - samples.size % width], width)
}

// The specks make codes that are too long to write in one piece.
test "grain of each strength, with specks" {
  (strength, width) = (1 << each(0..=8), each(1, 7, 33))
  var rng = random.new(1)
  check(
    List.filled_by(
      width * 9,
      i => u8.wrap(rng.below(strength) + if i % 50 == 49 { 30 + i } else { 0 }),
    ),
    width,
  )
}

test "a flat picture takes half a byte for each block" {
  expect pack(List.filled(6400, u8(0)), 80).size == 100
}

test "any bytes are unpacked or refused" (bytes: List<u8>, width: Few) {
  var samples = List.filled(2 * width, u8(0))
  used = unpack(bytes, width, edit samples) catch _ { return }
  expect used <= bytes.size
}

test "what can't have been packed is refused" {
  var samples = List.filled(1, u8(0))
  expect unpack([], 1, edit samples) fails Damaged {}
  expect unpack([9, 0], 1, edit samples) fails Damaged {}
  expect unpack([7, 1, 0], 1, edit samples) fails Damaged {}  // The code is 4 << 6.
}
