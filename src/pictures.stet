// The caller's picture, with its sizes checked once so that the passes can rely on them.

// A pixel's column and row, counted from 0 at the top left.
pub data Point { x: i32, y: i32 }

// Whether this point comes first in reading order.
pub fn Point.is_before(self, other: Point) -> Bool { (@y, @x) < (other.y, other.x) }

// A point's coordinates are i32s, which sets the limit.
pub type Side = Int where 0 <= it <= 0x7fff_ffff

// A view of 8-bit gray pixels, row by row from the top left. It borrows them.
pub type Picture {
  pub readonly pixels: [u8],
  pub readonly width: Side,
  pub readonly height: Side,
  pub readonly stride: Side,
}
  // The rows don't overlap, and are all inside `pixels`.
  claim @width <= @stride
  claim @height == 0 or (@height - 1) * @stride + @width <= @pixels.size

pub type PictureError =
  | invalid_width(Int)
  | invalid_height(Int)
  | invalid_stride(Int)
  | too_few_pixels
  | too_many_pixels

pub PictureError is Shown {
  fn text(self) -> LogLine {
    match self {
      :invalid_width(width) => "a picture can't be {width} pixels wide"
      :invalid_height(height) => "a picture can't be {height} pixels high"
      :invalid_stride(stride) => "this picture's rows can't start {stride} bytes apart"
      :too_few_pixels => "there are too few pixels for the picture's size"
      :too_many_pixels => "there are too many pixels for the picture's size"
    }
  }
}

// Views exactly `width * height` pixels as a picture. Any other count is refused, since a wrong
// width would shear the picture and give nonsense for outlines.
pub fn Picture.new(pixels: [u8], width: Int, height: Int) -> Picture fails PictureError {
  claim succeeds
    == (0 <= width < 1 << 31 and 0 <= height < 1 << 31 and pixels.size == width * height)
  claim if succeeds { result.is_view_of(pixels, width, height, width) }

  picture = Picture.with_stride(pixels, width, height, width)
  if pixels.size > picture.width * picture.height { fail :too_many_pixels }
  picture
}

// Views rows that start `stride` bytes apart, as in a padded camera frame or a part of a larger
// picture. The bytes between and after the rows are ignored.
pub fn Picture.with_stride(pixels: [u8], width: Int, height: Int, stride: Int) -> Picture
    fails PictureError {
  claim succeeds
    == (0 <= width <= stride < 1 << 31
      and 0 <= height < 1 << 31
      and (height == 0 or (height - 1) * stride + width <= pixels.size))
  claim if succeeds { result.is_view_of(pixels, width, height, stride) }

  across = Side.of(width) else fail :invalid_width(width)
  down = Side.of(height) else fail :invalid_height(height)
  step = Side.of(stride) else fail :invalid_stride(stride)
  if step < across { fail :invalid_stride(stride) }
  if down > 0 and pixels.size < (down - 1) * step + across { fail :too_few_pixels }
  Picture { pixels, width: across, height: down, stride: step }
}

spec fn Picture.is_view_of(self, pixels: [u8], width: Int, height: Int, stride: Int) -> Bool {
  @pixels == pixels and @width == width and @height == height and @stride == stride
}

// Whether the picture has no pixels.
pub fn Picture.is_empty(self) -> Bool { @width == 0 or @height == 0 }

// Whether a point is inside the picture.
pub fn Picture.has(self, point: Point) -> Bool { 0 <= point.x < @width and 0 <= point.y < @height }

// Returns row `y`, or the nearest row if that's above or below the picture.
pub fn Picture.nearest_row(self, y: Int) -> [u8] {
  require @height > 0
  claim never panics
  claim result.size == @width
  claim every x in 0..@width { result[x] == @at(x, y) }

  start = y.clamp(0, @height - 1) * @stride
  @pixels[start..start + @width]
}

// The brightness of a pixel, or of the nearest one if that's outside the picture.
pub spec fn Picture.at(self, x: Int, y: Int) -> Int {
  claim 0 <= result <= 255

  if @width == 0 or @height == 0 { return 0 }
  @pixels.get(nearest(y, @height) * @stride + nearest(x, @width)) else 0
}

// Whether a pixel differs by exactly one gray level from the one to its right or the one below.
pub spec fn Picture.is_shaded_at(self, x: Int, y: Int) -> Bool {
  (@at(x, y) - @at(x + 1, y)).abs() == 1 or (@at(x, y) - @at(x, y + 1)).abs() == 1
}

pub spec fn Picture.is_shaded_row(self, y: Int) -> Bool {
  any x in 0..@width { @is_shaded_at(x, y) }
}

// The nearest of `size` rows or columns.
pub spec fn nearest(position: Int, size: Int) -> Int { max(0, min(position, size - 1)) }
