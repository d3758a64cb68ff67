// Measures how rough a picture is, which is the mean twist of its 2 by 2 squares. noise.stet
// decides how much of that is noise.

import masks
import ./bands { Band }
import ./pictures { Picture }
import ./tiles { lane_numbers }

// Roughness has this many units to a gray level, so that it can serve as a margin as it is. White
// noise of deviation s has a roughness of 1.6 s levels, and gives each slope a deviation of 17.4 s.
// So in these units its roughness is a little over five of those deviations.
pub const units_per_level = 56

// It's measured in runs of up to this many pixels.
const run_size = 64

// Returns each run's roughness, on the band's even rows.
pub simd fn of_runs(picture: Picture, band: Band) -> List<u16> {
  require 0 <= band.top <= picture.height
  claim never panics

  (top, bottom) = (band.top.round_up(2), min(band.bottom, picture.height - 1))
  size = picture.width - 1
  if size <= 0 or top >= bottom { return [] }

  (whole, rest) = (size / run_size, size % run_size)
  per_row = size.ceil_div(run_size)
  var found = List.filled(per_row * (bottom - top).ceil_div(2), u16(0))
  for y in top..bottom by 2 {
    (upper, lower) = (picture.nearest_row(y), picture.nearest_row(y + 1))
    edit row = found.chunk((y - top) / 2, per_row)
    for i in 0..whole {
      row[i] = u16(units_per_level * total_twist(upper, lower, i * run_size, 0) / run_size)
    }

    // A short last run is measured as the end of a whole one, if the row has room for that.
    if rest == 0 { continue }
    total = if whole > 0 {
      total_twist(upper, lower, size - run_size, u16(run_size - rest))
    } else {
      short_total_twist(upper, lower)
    }

    row[whole] = u16(units_per_level * total / rest)
  }

  found
}

// Sums the twists of a run's 2 by 2 squares, apart from the first `skipped`.
inline fn total_twist(upper: [u8], lower: [u8], start: Int, skipped: u16) -> Int {
  claim 0 <= result <= 510 * max(run_size - skipped, 0)

  (a, b) = (upper[start..][..run_size + 1], lower[start..][..run_size + 1])

  // Each lane takes two pixels at once, and splits them.
  var pairs = [u16(0); run_size / 2]
  for k in 0..run_size / 2 {
    invariant every j in 0..k { pairs[j] <= 510 * max(0, min(2 * j + 2 - skipped, 2)) }

    prove lane_numbers[k] == k
    (a01, b01) = (a.load_le16(2 * k), b.load_le16(2 * k))
    (a2, b2) = (a.load_le16(2 * k + 1) >> 8, b.load_le16(2 * k + 1) >> 8)
    even = twist(a01 & 255, a01 >> 8, b01 & 255, b01 >> 8)
    odd = twist(a01 >> 8, a2, b01 >> 8, b2)
    pairs[k] = (if 2 * lane_numbers[k] >= skipped { even } else { 0 })
      + (if 2 * lane_numbers[k] + 1 >= skipped { odd } else { 0 })
  }

  // Each square adds at most 510, so the total never wraps.
  var total: u16 = 0
  for k in 0..run_size / 2 {
    invariant total <= 510 * max(2 * k - skipped, 0)

    total = total +% pairs[k]
  }

  total
}

inline fn short_total_twist(upper: [u8], lower: [u8]) -> Int {
  claim 0 <= result <= 510 * max(upper.size - 1, 0)

  var total = 0
  for x in 1..upper.size {
    invariant 0 <= total <= 510 * (x - 1)

    total += twist(upper[x - 1], upper[x], lower[x - 1], lower[x])
  }

  total
}

// Returns |a - b - c + d| for a 2 by 2 square. Even slopes and upright or level edges give 0.
inline fn twist(a: u16, b: u16, c: u16, d: u16) -> u16 {
  claim result == (Int(a) - b - c + d).abs()

  ((i16(a) - i16(c)) - (i16(b) - i16(d))).abs()
}

// Returns the roughness of the median run, so that a few edges or a patch of texture don't pass for
// noise. It's found a bit at a time, from the highest, since vectors count faster than they sort.
pub simd fn median(parts: [[u16]]) -> Int {
  count = parts.sum(part => part.size)
  if count == 0 { return 0 }

  var found: u16 = 0
  for bit in reverse 0..16 {
    trial = found | (u16(1) << bit)
    var below = 0
    for part in parts { below += count_below(part, trial) }
    if below <= (count - 1) / 2 { found = trial }
  }

  found
}

inline fn count_below(values: [u16], limit: u16) -> Int {
  whole = values.size.round_down(64)
  var count = values[whole..].count(value => value < limit)
  for at in 0..whole by 64 {
    block = values[at..][..64]
    count += masks.bitmask_x64(k => block[k] < limit).count_ones()
  }

  count
}
