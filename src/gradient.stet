// The second pass measures how sharply the smoothed brightness changes, and which way, with the
// Sobel operator.

import ./tiles { Level, lanes, pitch }

// How sharply brightness changes. A clean step of one gray level has a strength of 40.
pub type Strength = u16 where it <= max_strength

// The highest strength that any levels could give. Smoothed ones stay under half of it.
pub const max_strength = 22_440

// The highest strength in gentle shading, where no two pixels that share a side differ by more than
// one gray level. It takes a slope of one level both across and down.
pub const max_gentle_strength = 176

// The directions in which brightness can change, as bits of a set that fits in a vector lane.
// A gradient has the nearer axis, or both at a tie, and also a diagonal if it's close to one.
pub const horizontal: u16 = 1
pub const vertical: u16 = 2
pub const falling_diagonal: u16 = 4  // From the top left to the bottom right.
pub const rising_diagonal: u16 = 8

// Rows are padded to whole blocks of this many pixels, which the crest pass takes at once.
pub const block_size = 64

// One row's gradient. `strengths` begins with a copy of its first pixel, and has one after its
// last.
pub data GradientRow { strengths: List<Strength>, directions: List<u16> }

// The size of the change along one axis.
pub type Slope = u16 where it <= 4 * 16 * 255

pub fn GradientRow.new(width: Size) -> GradientRow {
  padded = width.round_up(block_size)
  GradientRow {
    strengths: List.filled(padded + 2, Strength(0)),
    directions: List.filled(padded, horizontal),
  }
}

// Measures `row`. The three smoothed rows each have an extra pixel at both ends.
pub fn GradientRow.measure(edit self, above: [Level], row: [Level], below: [Level]) {
  width = row.size - 2
  sobel(above, row, below, edit @strengths[1..width + 1], edit @directions[..width])
  @strengths[0] = @strengths[1]
  @strengths[width + 1] = @strengths[width]
}

simd fn sobel(
  above: [Level],
  row: [Level],
  below: [Level],
  edit strengths: [Strength],
  edit directions: [u16],
) {
  require above.size == row.size, below.size == row.size
  require strengths.size + 2 == row.size, directions.size == strengths.size

  for x in 0..strengths.size {
    falling = i16(below[x + 2]) - i16(above[x])
    rising = i16(above[x + 2]) - i16(below[x])
    dx = falling + rising + 2 * (i16(row[x + 2]) - i16(row[x]))
    dy = falling - rising + 2 * (i16(below[x + 1]) - i16(above[x + 1]))
    (across, down) = (Slope(dx.abs()), Slope(dy.abs()))

    strengths[x] = length(max(across, down), min(across, down))
    diagonal = if (dx ^ dy) < 0 { rising_diagonal } else { falling_diagonal }
    directions[x] = (if across >= down { horizontal } else { 0 })
      | (if down >= across { vertical } else { 0 })
      | (if 2 * min(across, down) > max(across, down) { diagonal } else { 0 })
  }
}

// Approximates a vector's length without leaving 16 bits. The plain sum of the two slopes would
// favor diagonals by 41%, and grow spurs at corners.
pub inline fn length(long: Slope, short: Slope) -> Strength {
  max(long, long - (long >> 3) + (short >> 1))
}

type Change = i16 where -16 * 255 <= it <= 16 * 255
type TwoChanges = i16 where -2 * 16 * 255 <= it <= 2 * 16 * 255
type SignedSlope = i16 where -4 * 16 * 255 <= it <= 4 * 16 * 255

// How much the brightness rises to the right, and downward, for one vector of pixels.
pub data Slopes { dx: [SignedSlope; lanes], dy: [SignedSlope; lanes] }

pub inline fn Slopes.across(self, k: Int) -> Slope { @dx[k].abs() }
pub inline fn Slopes.down(self, k: Int) -> Slope { @dy[k].abs() }
pub inline fn Slopes.long(self, k: Int) -> Slope { max(@across(k), @down(k)) }
pub inline fn Slopes.short(self, k: Int) -> Slope { min(@across(k), @down(k)) }

// Goes down a tile, one vector wide, and keeps what it needs of the last two rows in registers.
pub type Sobel {
  change: [Change; lanes] = [0; lanes],
  two_changes: [TwoChanges; lanes] = [0; lanes],
  sum: [Slope; lanes] = [0; lanes],
  earlier_sum: [Slope; lanes] = [0; lanes],
}

// Takes in the first two rows. They start a pixel above and to the left of the first slope.
pub inline fn Sobel.new(levels: [Level]) -> Sobel {
  var sobel = Sobel {}
  _ = sobel.next(levels)
  _ = sobel.next(levels[pitch..])
  sobel
}

// Takes in a row, and returns the slopes of the one above it.
pub inline fn Sobel.next(edit self, levels: [Level]) -> Slopes {
  row = levels[..lanes + 2]
  var slopes = Slopes { dx: [0; lanes], dy: [0; lanes] }
  for k in 0..lanes {
    change = i16(row[k + 2]) - i16(row[k])
    two_changes = change + @change[k]
    sum = row[k] + row[k + 2] + row[k + 1] + row[k + 1]
    slopes.dx[k] = two_changes + @two_changes[k]
    slopes.dy[k] = i16(sum) - i16(@earlier_sum[k])
    (@change[k], @two_changes[k], @earlier_sum[k], @sum[k]) = (change, two_changes, @sum[k], sum)
  }

  slopes
}
