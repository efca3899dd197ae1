const shape = Shape { width: 20, height: 11, sampling: :yuv420 }

// Returns a plane's rows within the mark's area, after painting it on gray.
fn painted(mark: Mark?, channel: Channel = :luma) -> List<List<u8>> {
  found = mark else panic("the mark is in the picture")
  plane = shape.planes()[Int(channel)]
  area = plane.samples_under(found.area)
  List.filled_by(area.height(), down => {
    var row = List.filled(area.width(), u8(100))
    found.paint(plane, area.left, area.top + down, edit row)
    row
  })
}

fn sketch(rows: [List<u8>]) -> Text {
  rows.map(row => row.map(sample => shade(sample)).join("")).join("\n")
}

table shade(sample: u8) -> Str {
  235  => "#"
  16   => "."
  100  => "_"
  else => "+"
}

test "a stripe on whole pixels is sharp" {
  mark = Stripe { left: 4 * parts, right: 6 * parts, rim: parts }.mark(shape, 0, 2, :red)
  expect painted(mark) == [[16, 88, 88, 16], [16, 88, 88, 16]]
  expect painted(mark, :red) == [[114, 223, 114]]
}

test "a stripe between pixels is shared between them" {
  mark =
    Stripe { left: 4 * parts + 64, right: 6 * parts + 64, rim: parts }.mark(shape, 0, 1, :white)
  expect painted(mark) == [[37, 180, 235, 71, 79]]
}

test "a disc is round, and narrower where pixels are wide" {
  disc = Disc { x: 10.5, y: 5.5, radius: 3.5, rim: 1.0, pixel_aspect: 1.0, opacity: parts }
  rows = painted(disc.mark(shape, :white))
  for y in 0..11 {
    for x in 0..11 {
      expect rows[y][x] == rows[x][y] and rows[y][x] == rows[y][10 - x]
    }
  }

  expect sketch([rows[0], rows[5]]) == "____________\n_.#######.__"
  wide = painted(Disc { ..disc, pixel_aspect: 2.0 }.mark(shape, :white))
  expect sketch([wide[5]]) == "_.###._"
}

test "a label is drawn on a plate, as far as the picture's edge" {
  glyphs = font.digits(42) + [font.colon, 3]
  expect sketch(painted(Label { left: 0, top: 1, cell: 1, glyphs }.mark(shape, :white))) == """
    ....................
    ....#...###.........
    ...##..#...#...#...#
    ..#.#......#...#....
    .#..#.....#.........
    .#####...#.....#....
    ....#...#......#...#
    ....#..#####........
    ....................
    """
}

test "each digit reads as itself" {
  var strip = List.filled_by(font.height, _ => List<u8>())
  for digit in 0..=9 {
    plate =
      painted(Label { left: 0, top: 0, cell: 1, glyphs: font.digits(digit) }.mark(shape, :white))
    for y, edit row in strip { row.extend(plate[y + 1]) }
  }

  expect sketch(strip) == """
    ..###.....#.....###....###......#...#####...###...#####...###....###..
    .#...#...##....#...#..#...#....##...#......#..........#..#...#..#...#.
    .#...#....#........#......#...#.#...####...#.........#...#...#..#...#.
    .#...#....#.......#.....##...#..#.......#..####.....#.....###....####.
    .#...#....#......#........#..#####......#..#...#...#.....#...#......#.
    .#...#....#.....#.....#...#.....#...#...#..#...#...#.....#...#......#.
    ..###....###...#####...###......#....###....###....#......###....###..
    """
}

test "a larger label is the same one, magnified" {
  label = Label { left: 0, top: 0, cell: 1, glyphs: font.digits(85) }
  small = painted(label.mark(shape, :yellow))
  for y, row in painted(Label { ..label, cell: 2 }.mark(shape, :yellow)) {
    for x, sample in row { expect sample == small[y / 2][x / 2] }
  }

  // At this size, each cell has one color sample.
  for y, row in painted(Label { ..label, cell: 2 }.mark(shape, :yellow), :blue) {
    for x, sample in row { expect (sample == 128) == (small[y][x] == 16) }
  }
}
