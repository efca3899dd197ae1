// Writes and reads fields of bits, with claims that pair the two.
//
// A writer's claim is about any bytes that the writer may end up as: they have its field at that
// place. A reader's claim is that it returns whatever field is at its place.
import cursor/low_bits { Reader, Writer, bit_at, number_at }

pub type RiceBits = Int where 0 <= it <= 6

pub data TooLarge {}

// Whether `bytes` begins with the bits that have been written.
pub spec fn leads_to(bits: Writer, bytes: [u8]) -> Bool {
  opaque
  bits.position() <= 8 * bytes.size and every i in 0..bits.position() {
    bit_at(bytes, i) == low_bits.written_bit(bits.out, bits.out.size, bits.buffer, i)
  }
}

pub spec fn is_reading(bits: Reader, bytes: [u8]) -> Bool {
  if bytes.size > Size.max_items() { return false }
  var fresh = low_bits.reader(bytes)
  fresh.skip(bits.position) catch _ { return false }
  identical(fresh, bits)
}

pub spec fn has_number(bytes: [u8], at: Int, size: Int, number: Int) -> Bool {
  at + size <= 8 * bytes.size and number_at(bytes, at, size) == number
}

// A Rice code is (code >> k) zero bits, a one bit, and the k low bits.
pub spec fn has_rice(bytes: [u8], at: Int, k: RiceBits, code: u8) -> Bool {
  opaque
  zeros = Int(code) >> k
  has_unary(bytes, at, zeros) and has_number(bytes, at + zeros + 1, k, Int(code) % (1 << k))
}

spec fn has_unary(bytes: [u8], at: Int, zeros: Int) -> Bool {
  bit_at(bytes, at + zeros) == 1 and every i in at..at + zeros { bit_at(bytes, i) == 0 }
}

pub spec fn rice_size(k: RiceBits, code: u8) -> Int { (Int(code) >> k) + 1 + k }

// Writes the number's low `size` bits.
pub inline fn write_number(edit bits: Writer, size: Int, number: Int) {
  require 0 <= size <= 32
  proved require number >= 0
  claim bits.position() == old bits.position() + size
  claim every bytes: List<u8> {
    if leads_to(bits, bytes) {
      leads_to(old bits, bytes)
        and has_number(bytes, old bits.position(), size, number % (1 << size))
    }
  } by {
    low_bits.written_number_reads_back(
      bytes,
      bits.out,
      bits.out.size,
      bits.buffer,
      old bits.position(),
      size,
    )
  }

  bits.put(number, size)
}

pub inline fn write_rice(edit bits: Writer, k: RiceBits, code: u8) {
  claim bits.position() == old bits.position() + rice_size(k, code)
  claim every bytes: List<u8> {
    if leads_to(bits, bytes) {
      leads_to(old bits, bytes) and has_rice(bytes, old bits.position(), k, code)
    }
  }

  spec start = bits.position()
  zeros = Int(code) >> k
  if zeros + k < 32 {
    tail = 1 | (Int(code) << 1)  // Only its low k + 1 bits are written.
    write_number(edit bits, zeros + k + 1, tail << zeros)
    prove every bytes: List<u8> {
      if leads_to(bits, bytes) { has_rice(bytes, start, k, code) }
    } by {
      one_field_is_rice(bytes, start, k, code)
    }
  } else {
    write_unary(edit bits, zeros)
    write_number(edit bits, k, code)
  }
}

pub fn finish(take bits: Writer) -> List<u8> {
  claim result.size == (bits.position() + 7) / 8
  claim every bytes: List<u8> {
    if bytes.starts_with(result) { leads_to(bits, bytes) }
  } by {
    prove leads_to(bits, result)
  }

  bits.finish()
}

pub inline fn read_rice(edit bits: Reader, k: RiceBits, bytes: ProofOnly<List<u8>>) -> u8 {
  proved require is_reading(bits, bytes)
  claim is_reading(bits, bytes)
  claim every code: u8 {
    if has_rice(bytes, old bits.position, k, code) {
      succeeds and result == code and bits.position == old bits.position + rice_size(k, code)
    }
  }

  spec start = bits.position
  word = bits.peek()
  var zeros = word.trailing_zeros(), low = 0
  if zeros < 32 {
    proof word_has_rice(word, bytes, start, k)
    low = Int((word >> (zeros + 1)) & ((u64(1) << k) - 1))
    bits.skip(zeros + 1 + k)
  } else {
    zeros = read_unary(edit bits, bytes)
    low = bits.unsigned(k)
  }

  prove every code: u8 {
    if has_rice(bytes, start, k, code) { (zeros << k) | low == code }
  } by {
    parts_make_code(k, code)
  }

  u8.of((zeros << k) | low) else fail TooLarge {}
}

// The library's `unary` calls don't claim which bits they write and read. Long codes are rare, so
// these two go a bit at a time.
inline fn write_unary(edit bits: Writer, zeros: Size) {
  claim bits.position() == old bits.position() + zeros + 1
  claim every bytes: List<u8> {
    if leads_to(bits, bytes) {
      leads_to(old bits, bytes) and has_unary(bytes, old bits.position(), zeros)
    }
  }

  for written in 0..zeros {
    invariant bits.position() == old bits.position() + written
    invariant every bytes: List<u8> {
      if leads_to(bits, bytes) {
        leads_to(old bits, bytes)
          and every i in old bits.position()..bits.position() { bit_at(bytes, i) == 0 }
      }
    }

    write_number(edit bits, 1, 0)
  }

  write_number(edit bits, 1, 1)
}

inline fn read_unary(edit bits: Reader, bytes: ProofOnly<List<u8>>) -> u8 {
  proved require is_reading(bits, bytes)
  claim is_reading(bits, bytes)
  claim every zeros: u8 {
    if has_unary(bytes, old bits.position, zeros) {
      succeeds and result == zeros and bits.position == old bits.position + zeros + 1
    }
  }

  for zeros in 0..256 {
    invariant is_reading(bits, bytes) and bits.position == old bits.position + zeros

    if bits.unsigned(1) == 1 { return u8(zeros) }
  }

  fail TooLarge {}
}

proof fn parts_make_code(k: RiceBits, code: u8) {
  claim ((Int(code) >> k) << k) | (Int(code) % (1 << k)) == code
}

proof fn one_field_is_rice(bytes: [u8], at: Int, k: RiceBits, code: u8) {
  spec zeros = Int(code) >> k
  spec size = zeros + k + 1

  require size <= 32, has_number(bytes, at, size, ((1 | (Int(code) << 1)) << zeros) % (1 << size))

  claim has_rice(bytes, at, k, code)

  low = Int(code) % (1 << k)
  prove ((1 | (Int(code) << 1)) << zeros) % (1 << size) == (2 * low + 1) << zeros by bits
  shifted_number_is_unary(bytes, at, zeros, k, low)
}

proof fn shifted_number_is_unary(bytes: [u8], at: Int, zeros: Int, k: RiceBits, low: Int) {
  require 0 <= zeros, 0 <= low, number_at(bytes, at, zeros + k + 1) == (2 * low + 1) << zeros
  decreases zeros
  claim has_unary(bytes, at, zeros) and number_at(bytes, at + zeros + 1, k) == low

  if zeros > 0 { shifted_number_is_unary(bytes, at + 1, zeros - 1, k, low) }
}

proof fn word_has_rice(word: u64, bytes: [u8], at: Int, k: RiceBits) {
  spec zeros = word.trailing_zeros()

  require 0 <= at, low_bits.is_buffer_at(word, bytes, at, 64 - (at & 7)), zeros < 32

  claim has_unary(bytes, at, zeros)
  claim number_at(bytes, at + zeros + 1, k) == (word >> (zeros + 1)) & ((u64(1) << k) - 1)

  prove low_bits.word_matches(word, bytes, at, 0, 57)
  low_bits.field_is_number(word, bytes, at, zeros + 1, k)
}
