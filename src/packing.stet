// Compresses a rectangle of samples without loss.
//
// The samples become codes (see prediction.stet), written in blocks of 32, lowest bit first.
// A block begins with a mode of four bits:
//
//   0       every code is 0, and nothing follows
//   1 to 7  Rice codes, with k = mode - 1: (code >> k) zero bits, a one bit, and the k low bits
//   8       eight bits for each code, so that noise grows by only half a byte in each block
import cursor/low_bits
import ./fields { is_reading, leads_to }
import ./picture { Side }
import ./prediction

const block_size = 32
const flat_mode = 0
const plain_mode = 8

type Mode = Int where flat_mode <= it <= plain_mode

pub data Damaged {}

// Whether these bytes are a packed form of the samples, whatever comes after them.
pub spec fn is_packing(packed: [u8], samples: [u8], width: Side) -> Bool {
  opaque
  every bytes: List<u8> {
    if bytes.starts_with(packed) {
      has_blocks(bytes, packed.size, prediction.codes_of(samples, width))
    }
  }
}

// Returns the packed form of these rows.
pub fn pack(samples: [u8], width: Side) -> List<u8> {
  require samples.size % width == 0
  claim is_packing(result, samples, width)

  codes = prediction.to_codes(samples, width)
  write_blocks(codes)
}

// Fills `samples` from the start of `bytes`, and returns how many bytes that took.
pub fn unpack(bytes: [u8], width: Side, edit samples: [u8]) -> Size fails Damaged {
  require samples.size % width == 0

  // Unpacking undoes packing.
  claim every packed: List<u8> {
    every original: List<u8> {
      if is_packing(packed, original, width)
          and bytes.starts_with(packed)
          and original.size == samples.size {
        succeeds and samples == original and result == packed.size
      }
    }
  }

  used = read_blocks(bytes, edit samples) catch _ { fail Damaged {} }
  prediction.from_codes(edit samples, width)
  used
}

fn write_blocks(codes: [u8]) -> List<u8> {
  claim every bytes: List<u8> {
    if bytes.starts_with(result) { has_blocks(bytes, result.size, codes) }
  }

  blocks = codes.size.ceil_div(block_size)
  var room = List<u8>()
  room.reserve(codes.size + blocks)
  var bits = low_bits.Writer.append_to(room)
  for n in 0..blocks {
    invariant every bytes: List<u8> {
      if leads_to(bits, bytes) {
        bits.position() == block_start(bytes, codes, n)
          and every i in 0..n { has_block_number(bytes, codes, i) }
      }
    }

    write_block(codes[n * block_size..min((n + 1) * block_size, codes.size)], edit bits)
  }

  fields.finish(bits)
}

fn read_blocks(bytes: [u8], edit codes: [u8]) -> Size {
  claim every size: Int {
    every original: List<u8> {
      if has_blocks(bytes, size, original) and original.size == codes.size {
        succeeds and codes == original and result == size
      }
    }
  }

  var bits = low_bits.reader(bytes)
  for n in 0..codes.size.ceil_div(block_size) {
    invariant every size: Int {
      every original: List<u8> {
        if has_blocks(bytes, size, original) and original.size == codes.size {
          bits.position == block_start(bytes, original, n)
            and every i in 0..min(n * block_size, codes.size) { codes[i] == original[i] }
        }
      }
    }

    read_block(
      edit bits,
      edit codes[n * block_size..min((n + 1) * block_size, codes.size)],
      proof_only(bytes),
    )
  }

  bits.bytes_read().size
}

// Returns the mode in which the block is shortest.
simd fn best_mode(codes: [u8]) -> Mode {
  require codes.size <= block_size
  claim if result == flat_mode { codes.all(code => code == 0) }

  var block = [u8(0); block_size]
  block[..codes.size].copy_from(codes)
  var best = plain_mode, fewest_bits = 8 * codes.size
  for k in 0..=6 {
    var zero_bits = u16(0)
    for i in 0..block_size { zero_bits +%= u16(block[i]) >> k }

    if k == 0 and zero_bits == 0 { return flat_mode }
    size = zero_bits + (k + 1) * codes.size
    if size < fewest_bits { (best, fewest_bits) = (k + 1, size) }
  }

  best
}

fn write_block(codes: [u8], edit bits: low_bits.Writer) {
  claim every bytes: List<u8> {
    if leads_to(bits, bytes) {
      leads_to(old bits, bytes)
        and has_block(bytes, old bits.position(), codes)
        and bits.position() == block_end(bytes, old bits.position(), codes)
    }
  }

  mode = best_mode(codes)
  fields.write_number(edit bits, 4, mode)
  write_codes(codes, mode, edit bits)
}

inline fn write_codes(codes: [u8], mode: Mode, edit bits: low_bits.Writer) {
  proved require mode != flat_mode or codes.all(code => code == 0)
  claim has_written(bits, old bits, mode, codes)

  if mode == flat_mode { return }
  if mode == plain_mode {
    for i, code in codes {
      proof one_more_code(mode, codes, i)
      fields.write_number(edit bits, 8, code)
    }
  } else {
    for i, code in codes {
      proof one_more_code(mode, codes, i)
      fields.write_rice(edit bits, mode - 1, code)
    }
  }
}

fn read_block(edit bits: low_bits.Reader, edit codes: [u8], bytes: ProofOnly<List<u8>>) {
  proved require is_reading(bits, bytes)
  claim is_reading(bits, bytes)
  claim every original: List<u8> {
    if has_block(bytes, old bits.position, original) and original.size == codes.size {
      succeeds
        and codes == original
        and bits.position == block_end(bytes, old bits.position, original)
    }
  }

  mode = Mode.of(bits.unsigned(4)) else fail Damaged {}
  spec start = bits.position
  if mode == flat_mode {
    codes.fill(0)
  } else if mode == plain_mode {
    for i in 0..codes.size {
      proof next_code(bytes, start, bits.position, mode, codes, i)
      codes[i] = u8(bits.unsigned(8))
    }
  } else {
    for i in 0..codes.size {
      proof next_code(bytes, start, bits.position, mode, codes, i)
      codes[i] = fields.read_rice(edit bits, mode - 1, bytes)
    }
  }
}

// ## The format, for claims. Positions are in bits.

// Whether the first `size` bytes are these codes, in any choice of modes.
spec fn has_blocks(bytes: [u8], size: Int, codes: [u8]) -> Bool {
  opaque
  blocks = codes.size.ceil_div(block_size)
  size == (block_start(bytes, codes, blocks) + 7) / 8
    and every n in 0..blocks { has_block_number(bytes, codes, n) }
}

spec fn has_block_number(bytes: [u8], codes: [u8], n: Int) -> Bool {
  has_block(bytes, block_start(bytes, codes, n), block(codes, n))
}

spec fn block(codes: [u8], n: Int) -> [u8] {
  if 0 <= n * block_size < codes.size {
    codes[n * block_size..min((n + 1) * block_size, codes.size)]
  } else {
    []
  }
}

spec fn block_start(bytes: [u8], codes: [u8], n: Int) -> Int {
  if n <= 0 {
    0
  } else {
    block_end(bytes, block_start(bytes, codes, n - 1), block(codes, n - 1))
  }
}

spec fn block_end(bytes: [u8], at: Int, codes: [u8]) -> Int {
  opaque
  mode = Mode.of(low_bits.number_at(bytes, at, 4)) else return at
  at + 4 + codes_size(mode, codes)
}

spec fn has_block(bytes: [u8], at: Int, codes: [u8]) -> Bool {
  opaque
  mode = Mode.of(low_bits.number_at(bytes, at, 4)) else return false
  at + 4 <= 8 * bytes.size and has_codes(bytes, at + 4, mode, codes)
}

spec fn has_codes(bytes: [u8], at: Int, mode: Mode, codes: [u8]) -> Bool {
  opaque
  every i, code in codes {
    has_code(bytes, at + codes_size(mode, codes[..i]), mode, code)
  }
}

spec fn has_code(bytes: [u8], at: Int, mode: Mode, code: u8) -> Bool {
  if mode == flat_mode { return code == 0 }
  if mode == plain_mode { return fields.has_number(bytes, at, 8, code) }
  fields.has_rice(bytes, at, mode - 1, code)
}

spec fn codes_size(mode: Mode, codes: [u8]) -> Int {
  opaque

  claim if mode == flat_mode { result == 0 }

  codes.sum(code => code_size(mode, code))
}

spec fn code_size(mode: Mode, code: u8) -> Int {
  if mode == flat_mode {
    0
  } else if mode == plain_mode {
    8
  } else {
    fields.rice_size(mode - 1, code)
  }
}

// ## Partway through a block

spec fn has_written(
  bits: low_bits.Writer,
  before: low_bits.Writer,
  mode: Mode,
  codes: [u8],
) -> Bool {
  bits.position() == before.position() + codes_size(mode, codes) and every bytes: List<u8> {
    if leads_to(bits, bytes) {
      leads_to(before, bytes) and has_codes(bytes, before.position(), mode, codes)
    }
  }
}

spec fn has_read(bytes: [u8], start: Int, at: Int, mode: Mode, codes: [u8], count: Int) -> Bool {
  0 <= count <= codes.size and every original: List<u8> {
    if has_codes(bytes, start, mode, original) and original.size == codes.size {
      at == start + codes_size(mode, original[..count])
        and every i in 0..count { codes[i] == original[i] }
    }
  }
}

proof fn one_more_code(mode: Mode, codes: [u8], i: Int) {
  require 0 <= i < codes.size
  claim codes_size(mode, codes[..i + 1]) == codes_size(mode, codes[..i]) + code_size(mode, codes[i])
  claim every bytes: List<u8> {
    every at: Int {
      if has_codes(bytes, at, mode, codes[..i])
          and has_code(bytes, at + codes_size(mode, codes[..i]), mode, codes[i]) {
        has_codes(bytes, at, mode, codes[..i + 1])
      }
    }
  }
}

proof fn next_code(bytes: [u8], start: Int, at: Int, mode: Mode, codes: [u8], i: Int) {
  require has_read(bytes, start, at, mode, codes, i), i < codes.size
  claim every original: List<u8> {
    if has_codes(bytes, start, mode, original) and original.size == codes.size {
      has_code(bytes, at, mode, original[i])
        and start + codes_size(mode, original[..i + 1]) == at + code_size(mode, original[i])
    }
  }
}
