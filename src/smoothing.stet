// The first pass blurs with the 5 by 5 binomial kernel, [1 4 6 4 1] down and then across.

import ./pictures { Picture }
import ./tiles { Level }

// Smooths a picture one row at a time.
pub type Smoother { columns: List<Level> }

pub fn Smoother.new(width: Size) -> Smoother {
  Smoother { columns: List.filled(width + 4, Level(0)) }
}

// Writes row `y` to `out`, which has room for one more copy of the pixel at each end.
pub fn Smoother.smooth_row(edit self, picture: Picture, y: Int, edit out: [Level]) {
  require not picture.is_empty()

  width = picture.width
  blur_down(picture, y, edit @columns[2..width + 2])
  (left, right) = (@columns[2], @columns[width + 1])
  @columns[..2].fill(left)
  @columns[width + 2..].fill(right)

  blur_across(@columns, edit out[1..width + 1])
  out[0] = out[1]
  out[width + 1] = out[width]
}

simd fn blur_down(picture: Picture, y: Int, edit out: [Level]) {
  a = picture.nearest_row(y - 2)[..out.size]
  b = picture.nearest_row(y - 1)[..out.size]
  c = picture.nearest_row(y)[..out.size]
  d = picture.nearest_row(y + 1)[..out.size]
  e = picture.nearest_row(y + 2)[..out.size]
  for x in 0..out.size { out[x] = weighted_sum(a[x], b[x], c[x], d[x], e[x]) }
}

simd fn blur_across(row: [Level], edit out: [Level]) {
  require row.size == out.size + 4

  for x in 0..out.size {
    out[x] = (weighted_sum(row[x], row[x + 1], row[x + 2], row[x + 3], row[x + 4]) + 8) >> 4
  }
}

inline fn weighted_sum(a: Level, b: Level, c: Level, d: Level, e: Level) -> u16 {
  a + e + 4 * (b + d) + 6 * c
}
