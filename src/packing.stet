// Compresses a rectangle of samples without loss.
//
// The samples become codes (see prediction.stet), written in blocks of 32, lowest bit first.
// A block begins with a mode of four bits:
//
//   0       every code is 0, and nothing follows
//   1 to 7  Rice codes, with k = mode - 1: (code >> k) zero bits, a one bit, and the k low bits
//   8       eight bits for each code, so that noise grows by only half a byte in each block
import cursor/low_bits
import ./picture { Side }
import ./prediction

const block_size = 32
const flat_mode = 0
const plain_mode = 8

type RiceBits = Int where 0 <= it <= 6

pub data Damaged {}

// Appends the packed form of these rows to `out`.
pub fn pack(samples: [u8], width: Side, edit out: List<u8>) {
  require samples.size % width == 0

  codes = prediction.to_codes(samples, width)
  var bits = low_bits.Writer.append_to(replace(edit out, []))
  for block in codes.chunks(block_size) { write_block(block, edit bits) }
  out = bits.finish()
}

// Fills `samples` from the start of `packed`, and returns how many bytes that took.
pub fn unpack(packed: [u8], width: Side, edit samples: [u8]) -> Size fails Damaged {
  require samples.size % width == 0

  var bits = low_bits.reader(packed)
  for at in 0..samples.size by block_size {
    read_block(edit bits, edit samples[at..min(at + block_size, samples.size)]) catch _ {
      fail Damaged {}
    }
  }

  prediction.from_codes(edit samples, width)
  bits.bytes_read().size
}

// Returns the mode in which the block is shortest.
simd fn best_mode(codes: [u8]) -> Int {
  require codes.size <= block_size

  var block = [u8(0); block_size]
  block[..codes.size].copy_from(codes)
  var best = plain_mode, fewest_bits = 8 * codes.size
  for k in 0..=6 {
    var zero_bits = u16(0)
    for i in 0..block_size { zero_bits +%= u16(block[i]) >> k }
    if k == 0 and zero_bits == 0 { return flat_mode }
    size = zero_bits + (k + 1) * codes.size
    if size < fewest_bits { (best, fewest_bits) = (k + 1, size) }
  }

  best
}

fn write_block(codes: [u8], edit bits: low_bits.Writer) {
  mode = best_mode(codes)
  bits.put(mode, 4)
  if mode == flat_mode { return }
  if mode == plain_mode {
    for code in codes { bits.put(code, 8) }
    return
  }

  k: RiceBits = mode - 1
  for code in codes {
    zeros = Int(code) >> k
    tail = 1 | (Int(code) << 1)  // Only its low k + 1 bits are written.
    if zeros + k < 32 {
      bits.put(tail << zeros, zeros + k + 1)
    } else {
      bits.unary(u32(zeros))
      bits.put(code, k)
    }
  }
}

fn read_block(edit bits: low_bits.Reader, edit codes: [u8]) {
  mode = bits.unsigned(4)
  if mode > plain_mode { fail Damaged {} }
  if mode == flat_mode {
    codes.fill(0)
  } else if mode == plain_mode {
    for edit code in codes { code = u8(bits.unsigned(8)) }
  } else {
    for edit code in codes { code = read_rice(edit bits, mode - 1) }
  }
}

inline fn read_rice(edit bits: low_bits.Reader, k: RiceBits) -> u8 {
  word = bits.peek()
  zeros = word.trailing_zeros()
  var code = 0
  if zeros < 32 {
    code = (zeros << k) | Int((word >> (zeros + 1)) & ((u64(1) << k) - 1))
    bits.skip(zeros + 1 + k)
  } else {
    high = u8.of(bits.unary()) else fail Damaged {}
    code = (Int(high) << k) | bits.unsigned(k)
  }

  u8.of(code) else fail Damaged {}
}
