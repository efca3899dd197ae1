// Reads pieces of a stream exactly, so that a stream that's cut short is noticed.
import io

// Small enough to still be in the processor's cache when it's copied.
const piece_size = 256 * 1024

// Replaces `bytes` with the next `size` bytes, or returns false if there are fewer. A damaged size
// can't use up memory, since the list only grows as bytes arrive.
pub fn exactly(edit input: io.Reader, size: Int, edit bytes: List<u8>) -> Bool {
  bytes.clear()
  while bytes.size < size {
    wanted = min(size - bytes.size, piece_size)
    count = min(input.fill(1), wanted)
    if count == 0 { return false }
    bytes.extend(input.buffered()[..count])
    input.skip(count)
  }

  true
}

pub fn is_next(edit input: io.Reader, prefix: [u8]) -> Bool {
  _ = input.fill(prefix.size)
  input.buffered().starts_with(prefix)
}

pub fn is_at_end(edit input: io.Reader) -> Bool { input.fill(1) == 0 }

// Returns the next line with its newline, or none if it has no newline.
pub fn line(edit input: io.Reader) -> List<u8>? {
  start = input.position()
  text = try input.read_until('\n')
  if input.position() == start + text.size { none } else { concat([text, "\n"]) }
}
