// Where a frame's samples are. A frame is a plane of brightness and then, unless it's gray, two
// planes of color, which may have half as many columns or rows.

pub type Side = Int where 1 <= it <= 65_535
pub type Shift = Int where 0 <= it <= 1
pub type Channel = luma | blue | red

pub table Sampling | channels: Int | x_shift: Shift | y_shift: Shift {
  gray             | 1             | 0              | 0
  yuv420           | 3             | 1              | 1
  yuv422           | 3             | 1              | 0
  yuv444           | 3             | 0              | 0
}

pub data Shape { width: Side, height: Side, sampling: Sampling }

// A rectangle of pixels, or of one plane's samples. It doesn't include `right` or `bottom`.
pub data Area { left: u16, top: u16, right: u16, bottom: u16 } where left < right, top < bottom

// Each sample stands for 1 << x_shift pixels across, and 1 << y_shift down.
pub data Plane { channel: Channel, offset: Size, width: Side, x_shift: Shift, y_shift: Shift }

pub fn Shape.planes(self) -> List<Plane> {
  var planes: List<Plane> = [
    Plane { channel: :luma, offset: 0, width: @width, x_shift: 0, y_shift: 0 },
  ]
  if @sampling.channels == 1 { return planes }

  (x_shift, y_shift) = (@sampling.x_shift, @sampling.y_shift)
  blue = Plane {
    channel: :blue,
    offset: @width * @height,
    width: shift_up(@width, x_shift),
    x_shift,
    y_shift,
  }

  planes.push(blue)
  planes.push(Plane { ..blue, channel: :red, offset: blue.offset + @color_plane_size() })
  planes
}

pub fn Shape.frame_size(self) -> Size {
  @width * @height + (@sampling.channels - 1) * @color_plane_size()
}

fn Shape.color_plane_size(self) -> Size {
  shift_up(@width, @sampling.x_shift) * shift_up(@height, @sampling.y_shift)
}

// Returns the part of a rectangle that's in the picture, if any is.
pub fn Shape.clip(self, left: Int, top: Int, right: Int, bottom: Int) -> Area? {
  claim if result is some(area) { @contains(area) }

  (x, y) = (max(left, 0), max(top, 0))
  (x_end, y_end) = (min(right, @width), min(bottom, @height))
  if x >= x_end or y >= y_end { return none }
  Area { left: u16(x), top: u16(y), right: u16(x_end), bottom: u16(y_end) }
}

pub fn Shape.contains(self, area: Area) -> Bool { area.right <= @width and area.bottom <= @height }

pub fn Area.width(self) -> Side { @right - @left }
pub fn Area.height(self) -> Side { @bottom - @top }

// Returns the plane's samples that stand for any of these pixels.
pub fn Plane.samples_under(self, pixels: Area) -> Area {
  Area {
    left: pixels.left >> @x_shift,
    top: pixels.top >> @y_shift,
    right: u16(shift_up(pixels.right, @x_shift)),
    bottom: u16(shift_up(pixels.bottom, @y_shift)),
  }
}

// Returns where a sample is in the frame.
pub fn Plane.index(self, x: u16, y: Int) -> Int { @offset + y * @width + x }

fn shift_up(size: Side, shift: Shift) -> Side { (size + shift) >> shift }
