// Measures a picture's roughness, from the differences between its pixels.

import masks
import parallel
import ./bands { Band }
import ./grain
import ./pictures { Picture }
import ./tiles { lane_numbers }

// White noise of deviation s has a mean roughness of 1.6 s, and gives each slope a deviation of
// 17.4 s. So this puts the margin at a little over five deviations.
const margin_per_roughness = 56

// Slanted edges are rough too, and a picture may be full of them. But they make no specks, so only
// this much roughness counts as noise for each level of speckle. White noise has 6, and noise of
// two levels has 12, or 24 if it covers just half of the picture.
const max_roughness_per_speckle = 24

// Noise is measured in runs of up to this many pixels.
const run_size = 64

// Returns the margin that each run asks for, on the band's even rows.
pub simd fn margins(picture: Picture, band: Band) -> List<u16> {
  require 0 <= band.top <= picture.height
  claim never panics

  (top, bottom) = (band.top.round_up(2), min(band.bottom, picture.height - 1))
  size = picture.width - 1
  if size <= 0 or top >= bottom { return [] }

  (whole, rest) = (size / run_size, size % run_size)
  per_row = size.ceil_div(run_size)
  var found = List.filled(per_row * (bottom - top).ceil_div(2), u16(0))
  for y in top..bottom by 2 {
    (upper, lower) = (picture.nearest_row(y), picture.nearest_row(y + 1))
    edit row = found.chunk((y - top) / 2, per_row)
    for i in 0..whole {
      row[i] = u16(margin_per_roughness * roughness(upper, lower, i * run_size, 0) / run_size)
    }

    // A short last run is measured as the end of a whole one, if the row has room for that.
    if rest == 0 { continue }
    total = if whole > 0 {
      roughness(upper, lower, size - run_size, u16(run_size - rest))
    } else {
      short_roughness(upper, lower)
    }

    row[whole] = u16(margin_per_roughness * total / rest)
  }

  found
}

// Sums the twists of a run's 2 by 2 squares, apart from the first `skipped`.
inline fn roughness(upper: [u8], lower: [u8], start: Int, skipped: u16) -> Int {
  claim 0 <= result <= 510 * max(run_size - skipped, 0)

  (a, b) = (upper[start..][..run_size + 1], lower[start..][..run_size + 1])

  // Each lane takes two pixels at once, and splits them.
  var pairs = [u16(0); run_size / 2]
  for k in 0..run_size / 2 {
    invariant every j in 0..k { pairs[j] <= 510 * max(0, min(2 * j + 2 - skipped, 2)) }

    prove lane_numbers[k] == k
    (a01, b01) = (a.load_le16(2 * k), b.load_le16(2 * k))
    (a2, b2) = (a.load_le16(2 * k + 1) >> 8, b.load_le16(2 * k + 1) >> 8)
    even = twist(a01 & 255, a01 >> 8, b01 & 255, b01 >> 8)
    odd = twist(a01 >> 8, a2, b01 >> 8, b2)
    pairs[k] = (if 2 * lane_numbers[k] >= skipped { even } else { 0 })
      + (if 2 * lane_numbers[k] + 1 >= skipped { odd } else { 0 })
  }

  // Each square adds at most 510, so the total never wraps.
  var total: u16 = 0
  for k in 0..run_size / 2 {
    invariant total <= 510 * max(2 * k - skipped, 0)

    total = total +% pairs[k]
  }

  total
}

inline fn short_roughness(upper: [u8], lower: [u8]) -> Int {
  claim 0 <= result <= 510 * max(upper.size - 1, 0)

  var total = 0
  for x in 1..upper.size {
    invariant 0 <= total <= 510 * (x - 1)

    total += twist(upper[x - 1], upper[x], lower[x - 1], lower[x])
  }

  total
}

// Returns |a - b - c + d| for a 2 by 2 square. Even slopes and upright or level edges give 0.
inline fn twist(a: u16, b: u16, c: u16, d: u16) -> u16 {
  claim result == (Int(a) - b - c + d).abs()

  ((i16(a) - i16(c)) - (i16(b) - i16(d))).abs()
}

// Returns the margin for a whole picture, given its bands and their margins. It takes the median
// run, so that a few edges or a patch of texture don't pass for noise. `known_speckle` is any part
// of the picture's speckle that has been summed already.
pub fn margin(picture: Picture, rows: [Band], parts: [[u16]], known_speckle: Int) -> Int {
  usual = median(parts)

  // Such a picture has no room for a speck, however noisy it is.
  if picture.width < 3 or picture.height < 3 { return usual }

  // In a camera frame that part is plenty, which saves reading the picture again.
  if most_margin(picture, known_speckle) >= usual { return usual }
  min(usual, most_margin(picture, parallel.map(rows, band => grain.speckle(picture, band)).sum()))
}

fn most_margin(picture: Picture, total_speckle: Int) -> Int {
  pixel_count = (picture.width - 2) * ((picture.height - 1) / 2)
  margin_per_roughness * max_roughness_per_speckle * total_speckle / pixel_count
}

// Finds the median a bit at a time, from the highest, since vectors count faster than they sort.
simd fn median(parts: [[u16]]) -> Int {
  count = parts.sum(part => part.size)
  if count == 0 { return 0 }

  var found: u16 = 0
  for bit in reverse 0..16 {
    trial = found | (u16(1) << bit)
    var below = 0
    for part in parts { below += count_below(part, trial) }
    if below <= (count - 1) / 2 { found = trial }
  }

  found
}

inline fn count_below(values: [u16], limit: u16) -> Int {
  whole = values.size.round_down(64)
  var count = values[whole..].count(value => value < limit)
  for at in 0..whole by 64 {
    block = values[at..][..64]
    count += masks.bitmask_x64(k => block[k] < limit).count_ones()
  }

  count
}
