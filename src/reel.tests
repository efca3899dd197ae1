import system { FakeDisk }

with Fs, Disk, FileInfo, FileControl = FakeDisk.new()

// Reads a whole reel, and returns what it would be written back as.
fn read_back(bytes: [u8]) -> List<u8> {
  io.save("reel", bytes)
  var reel = Reel(io.reader("reel")), frame = Frame {}
  var written = copy reel.header
  while reel.next(edit frame) { written.extend(concat([frame.line, frame.samples])) }
  written
}

const header = "YUV4MPEG2 W2 H2 F24:1 Cmono XNOTE=kept\r\n"
const two_frames = "{header}FRAME\nab\ndFRAME Ip\nefgh"

test "a header as ffmpeg writes it" {
  format = parse_header("YUV4MPEG2 W720 H480 F30000:1001 Ip A32:27 C420mpeg2 XYSCSS=420MPEG2\n")
  expect format.shape == Shape { width: 720, height: 480, sampling: :yuv420 }
  expect format.rate.compare(Fraction(30_000, 1001)) == 0
  expect format.pixel_aspect == F32(32) / F32(27)
  expect parse_header("YUV4MPEG2 W1 H1 F1:1 A0:0\n").pixel_aspect == 1.0
}

test "every byte is kept" {
  expect read_back(two_frames) == two_frames.bytes
  expect read_back(header) == header.bytes
}

test "a reel that's cut anywhere but between frames is refused" {
  size = each(0..two_frames.size)
  cut = two_frames.bytes[..size]
  if size < header.size {
    expect read_back(cut) fails Error.not_y4m
  } else if size == header.size or size == header.size + 10 {
    expect read_back(cut) == cut
  } else {
    expect read_back(cut) fails Error.damaged(_)
  }
}

test "what can't be drawn on is refused" {
  expect read_back("RIFF....AVI \n") fails Error.not_y4m
  expect read_back("YUV4MPEG2 W0 H2 F24:1\n") fails Error.bad_size
  expect read_back("YUV4MPEG2 W2 F24:1\n") fails Error.bad_size
  expect read_back("YUV4MPEG2 W2 H2 F0:0\n") fails Error.bad_rate
  expect read_back("YUV4MPEG2 W2 H2 F24:1 C420p10\n") fails Error.unknown_sampling
  expect read_back("{two_frames}FRAMES\nabcd") fails Error.damaged(2)
  expect read_back("YUV4MPEG2 W65535 H65535 F24:1 C444\nFRAME\nabc") fails Error.damaged(0)
}
