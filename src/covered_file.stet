// Writes and reads `covered`, the file of the pixels that the overlays cover.
//
// It's a signature line and then entries, each after its size in 8 bytes, little-endian. They're
// the reel's header line, a record for each frame (see covering.stet), and an empty one.
import file_changes { Spool }
import io
import ./reading

const signature = "streamers covered 1\n"

pub type Error = unknown_format | other_reel | cut_short

pub Error is Shown {
  fn text(self) -> Text {
    match self {
      :unknown_format => "the file `covered` isn't in a format that this program wrote"
      :other_reel => "the covered pixels were saved from a reel with another header"
      :cut_short => "the file of covered pixels is cut short or damaged"
    }
  }
}

pub fn add_start(edit covered: Spool, reel_header: [u8]) {
  covered.add(signature)
  add_entry(edit covered, reel_header)
}

pub fn add_entry(edit covered: Spool, entry: [u8]) {
  covered.add(u64(entry.size).le_bytes())
  covered.add(entry)
}

pub fn add_end(edit covered: Spool) { add_entry(edit covered, []) }

pub fn has_signature(take input: io.Reader) -> Bool { reading.is_next(edit input, signature) }

// The frames' records, as they're read.
pub type Records { input: io.Reader }

// Fails unless the file was saved from a reel with this header.
pub fn Records.new(take input: io.Reader, reel_header: [u8]) -> Records {
  if not reading.is_next(edit input, signature) { fail Error.unknown_format }
  input.skip(signature.size)
  if read_entry(edit input) != reel_header { fail Error.other_reel }
  Records { input }
}

// Returns none after the last frame's record.
pub fn Records.next(edit self) -> List<u8>? {
  entry = read_entry(edit @input)
  if entry.is_empty() { none } else { entry }
}

fn read_entry(edit input: io.Reader) -> List<u8> {
  var bytes = List<u8>()
  if not reading.exactly(edit input, 8, edit bytes) { fail Error.cut_short }
  size = Int.of(bytes.load_le64(0)) else fail Error.cut_short
  if not reading.exactly(edit input, size, edit bytes) { fail Error.cut_short }
  bytes
}
