// The second pass measures how sharply the smoothed brightness changes, and which way, with the
// Sobel operator.

import ./model
import ./tiles { Level, Patch, lanes, pitch }

// How sharply brightness changes. A clean step of one gray level has a strength of 40.
pub type Strength = u16 where it <= max_strength

// The highest strength that any levels could give. Smoothed ones stay under half of it.
pub const max_strength = 22_440

// The highest strength in gentle shading, where no two pixels that share a side differ by more than
// one gray level. It takes a slope of one level both across and down.
pub const max_gentle_strength = 176

// The size of the change along one axis.
pub type Slope = u16 where it <= 4 * 16 * 255

// Approximates a vector's length without leaving 16 bits. The plain sum of the two slopes would
// favor diagonals by 41%, and grow spurs at corners.
pub inline fn length(long: Slope, short: Slope) -> Strength {
  claim result == max(long, long - long / 8 + short / 2)

  max(long, long - (long >> 3) + (short >> 1))
}

type Change = i16 where -16 * 255 <= it <= 16 * 255
type TwoChanges = i16 where -2 * 16 * 255 <= it <= 2 * 16 * 255
type SignedSlope = i16 where -4 * 16 * 255 <= it <= 4 * 16 * 255

// How much the brightness rises to the right, and downward, for one vector of pixels.
pub data Slopes { dx: [SignedSlope; lanes], dy: [SignedSlope; lanes] }

pub inline fn Slopes.across(self, k: Int) -> Slope { @dx[k].abs() }
pub inline fn Slopes.down(self, k: Int) -> Slope { @dy[k].abs() }
pub inline fn Slopes.long(self, k: Int) -> Slope { max(@across(k), @down(k)) }
pub inline fn Slopes.short(self, k: Int) -> Slope { min(@across(k), @down(k)) }

// Whether lane `k` is for a pixel of the picture that has both its sides in the patch.
pub spec fn has_lane(patch: Patch, k: Int) -> Bool {
  0 <= patch.left + 1 + k < min(patch.right - 1, patch.picture.width)
}

// Whether these are the model's slopes for the row above the patch.
pub spec fn Slopes.are_above(self, patch: Patch) -> Bool {
  every k in 0..lanes {
    (x, y) = (patch.left + 1 + k, patch.top - 1)
    if has_lane(patch, k) {
      @dx[k] == model.rise_across(patch.picture, x, y)
        and @dy[k] == model.rise_down(patch.picture, x, y)
    }
  }
}

// Goes down a tile, one vector wide, and keeps what it needs of the last two rows in registers.
pub type Sobel {
  change: [Change; lanes] = [0; lanes],
  two_changes: [TwoChanges; lanes] = [0; lanes],
  sum: [Slope; lanes] = [0; lanes],
  earlier_sum: [Slope; lanes] = [0; lanes],
}

// Whether the last two rows that it took in are those just above the patch.
pub spec fn Sobel.is_above(self, patch: Patch) -> Bool {
  opaque

  every k in 0..lanes {
    if has_lane(patch, k) {
      @change[k] == change_at(patch, k, -1)
        and @two_changes[k] == change_at(patch, k, -1) + change_at(patch, k, -2)
        and @sum[k] == sum_at(patch, k, -1)
        and @earlier_sum[k] == sum_at(patch, k, -2)
    }
  }
}

spec fn level_at(patch: Patch, k: Int, row: Int) -> Int {
  model.level(patch.picture, patch.left + k, patch.top + row)
}

spec fn change_at(patch: Patch, k: Int, row: Int) -> Int {
  level_at(patch, k + 2, row) - level_at(patch, k, row)
}

spec fn sum_at(patch: Patch, k: Int, row: Int) -> Int {
  level_at(patch, k, row) + 2 * level_at(patch, k + 1, row) + level_at(patch, k + 2, row)
}

// Takes in the first two rows. They start a pixel above and to the left of the first slope.
pub inline fn Sobel.new(levels: [Level]) -> Sobel {
  claim every patch: Patch {
    if patch.is_in(levels) and patch.top + 2 <= patch.bottom { result.is_above(patch.skip(0, 2)) }
  }

  var sobel = Sobel {}
  _ = sobel.next(levels)
  _ = sobel.next(levels[pitch..])
  sobel
}

// Takes in a row, and returns the slopes of the one above it.
pub inline fn Sobel.next(edit self, levels: [Level]) -> Slopes {
  claim levels.size >= lanes + 2
    and every k in 0..lanes { is_step(old self, self, levels, result, k) }
  claim every patch: Patch {
    if (old self).is_above(patch) and patch.is_in(levels) and patch.top < patch.bottom {
      result.are_above(patch) and @is_above(patch.skip(0, 1))
    }
  }

  row = levels[..lanes + 2]
  var slopes = Slopes { dx: [0; lanes], dy: [0; lanes] }
  for k in 0..lanes {
    change = i16(row[k + 2]) - i16(row[k])
    two_changes = change + @change[k]
    sum = row[k] + row[k + 2] + row[k + 1] + row[k + 1]
    slopes.dx[k] = two_changes + @two_changes[k]
    slopes.dy[k] = i16(sum) - i16(@earlier_sum[k])
    (@change[k], @two_changes[k], @earlier_sum[k], @sum[k]) = (change, two_changes, @sum[k], sum)
  }

  slopes
}

// What taking in `row` does to lane `k`.
spec fn is_step(before: Sobel, after: Sobel, row: [Level], slopes: Slopes, k: Int) -> Bool {
  require 0 <= k < lanes, row.size >= lanes + 2

  after.change[k] == Int(row[k + 2]) - row[k]
    and after.two_changes[k] == after.change[k] + before.change[k]
    and after.sum[k] == row[k] + 2 * row[k + 1] + row[k + 2]
    and after.earlier_sum[k] == before.sum[k]
    and slopes.dx[k] == after.two_changes[k] + before.two_changes[k]
    and slopes.dy[k] == Int(after.sum[k]) - before.earlier_sum[k]
}
