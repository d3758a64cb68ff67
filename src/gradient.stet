// The second pass measures how sharply the smoothed brightness changes, and which way, with the
// Sobel operator.

import ./tiles { Level, lanes, pitch }

// How sharply brightness changes. A clean step of one gray level has a strength of 40.
pub type Strength = u16 where it <= max_strength

// The highest strength that any levels could give. Smoothed ones stay under half of it.
pub const max_strength = 22_440

// The highest strength in gentle shading, where no two pixels that share a side differ by more than
// one gray level. It takes a slope of one level both across and down.
pub const max_gentle_strength = 176

// The size of the change along one axis.
pub type Slope = u16 where it <= 4 * 16 * 255

// Approximates a vector's length without leaving 16 bits. The plain sum of the two slopes would
// favor diagonals by 41%, and grow spurs at corners.
pub inline fn length(long: Slope, short: Slope) -> Strength {
  max(long, long - (long >> 3) + (short >> 1))
}

type Change = i16 where -16 * 255 <= it <= 16 * 255
type TwoChanges = i16 where -2 * 16 * 255 <= it <= 2 * 16 * 255
type SignedSlope = i16 where -4 * 16 * 255 <= it <= 4 * 16 * 255

// How much the brightness rises to the right, and downward, for one vector of pixels.
pub data Slopes { dx: [SignedSlope; lanes], dy: [SignedSlope; lanes] }

pub inline fn Slopes.across(self, k: Int) -> Slope { @dx[k].abs() }
pub inline fn Slopes.down(self, k: Int) -> Slope { @dy[k].abs() }
pub inline fn Slopes.long(self, k: Int) -> Slope { max(@across(k), @down(k)) }
pub inline fn Slopes.short(self, k: Int) -> Slope { min(@across(k), @down(k)) }

// Goes down a tile, one vector wide, and keeps what it needs of the last two rows in registers.
pub type Sobel {
  change: [Change; lanes] = [0; lanes],
  two_changes: [TwoChanges; lanes] = [0; lanes],
  sum: [Slope; lanes] = [0; lanes],
  earlier_sum: [Slope; lanes] = [0; lanes],
}

// Takes in the first two rows. They start a pixel above and to the left of the first slope.
pub inline fn Sobel.new(levels: [Level]) -> Sobel {
  var sobel = Sobel {}
  _ = sobel.next(levels)
  _ = sobel.next(levels[pitch..])
  sobel
}

// Takes in a row, and returns the slopes of the one above it.
pub inline fn Sobel.next(edit self, levels: [Level]) -> Slopes {
  row = levels[..lanes + 2]
  var slopes = Slopes { dx: [0; lanes], dy: [0; lanes] }
  for k in 0..lanes {
    change = i16(row[k + 2]) - i16(row[k])
    two_changes = change + @change[k]
    sum = row[k] + row[k + 2] + row[k + 1] + row[k + 1]
    slopes.dx[k] = two_changes + @two_changes[k]
    slopes.dy[k] = i16(sum) - i16(@earlier_sum[k])
    (@change[k], @two_changes[k], @earlier_sum[k], @sum[k]) = (change, two_changes, @sum[k], sum)
  }

  slopes
}
