// A flat area says nothing about the noise of the rest, yet it drags the median roughness down to
// nothing. So a picture that has one is judged by its faint specks too, and by how high they are
// rather than how many. Flat areas and edges make none, and clipping leaves them nearly as high.

import parallel
import ./bands { Band }
import ./noise
import ./pictures { Picture }

// The margin for noise of deviation 10. Texture can pass for grain, so this limits what it hides.
const max_margin = 896

// A picture has a flat area if one in this many of its 4 by 4 blocks is all one level. Noise whose
// deviation is as low as half a level leaves only one in 300.
const blocks_per_flat_block = 64

// A speck that stands out by more than this is a mark, and not camera noise.
const max_height = 24

// Noise of deviation s has specks whose mean height is 0.66 s, plus half a level from rounding. So
// this gives a sixth more margin than its roughness would, which makes up for any clipping.
const margin_per_height = 160

// The rest is grainy if it has a sign of noise in this many blocks, and at least a few in all.
// Noise has one in 10 or more however it's clipped, and a tangle of soft hairlines one in 60.
const blocks_per_sign = 24
const min_signs = 4

// Counts the 4 by 4 blocks that start in the band and are all one level.
pub simd fn flat_blocks(picture: Picture, band: Band) -> Int {
  require 0 <= band.top <= picture.height, band.bottom <= band.top + bands.max_size
  claim never panics

  var count = 0
  for y in band.top.round_up(4)..min(band.bottom, picture.height - 3) by 4 {
    (a, b) = (picture.nearest_row(y), picture.nearest_row(y + 1))
    (c, d) = (picture.nearest_row(y + 2), picture.nearest_row(y + 3))
    count += row_flat_blocks(a, b, c, d)
  }

  count
}

inline fn row_flat_blocks(a: [u8], b: [u8], c: [u8], d: [u8]) -> Int {
  require b.size == a.size, c.size == a.size, d.size == a.size, a.size < 1 << 31
  claim 0 <= result <= a.size

  var count: u32 = 0
  for i in 0..a.size / 4 {
    first = a.load_le32(4 * i)
    changes = (first ^ first.rotate_left(8))
      | (first ^ b.load_le32(4 * i))
      | (first ^ c.load_le32(4 * i))
      | (first ^ d.load_le32(4 * i))
    count += u32(changes == 0)
  }

  count
}

// Returns the margin that the picture's grain asks for, or 0 unless it has a flat area and the rest
// is grainy. `rows` has the bands in which there are any specks.
pub fn margin(picture: Picture, rows: [Band], flat_count: Int) -> Int {
  claim result <= 896
  claim if flat_count == 0 { result == 0 }

  if has_flat_area(picture, flat_count) { speck_margin(picture, rows, flat_count) } else { 0 }
}

// Returns the margin for just the noise that a camera could have made. Bold, clean marks are rough
// too, so `rough_margin` only counts as far as the faint specks bear it out.
pub fn camera_margin(picture: Picture, rows: [Band], flat_count: Int, rough_margin: Int) -> Int {
  claim result <= 896

  by_specks = speck_margin(picture, rows, flat_count)
  if has_flat_area(picture, flat_count) { by_specks } else { min(by_specks, rough_margin) }
}

fn block_count(picture: Picture) -> Int { (picture.width / 4) * (picture.height / 4) }

fn has_flat_area(picture: Picture, flat_count: Int) -> Bool {
  flat_count > 0 and flat_count * blocks_per_flat_block >= block_count(picture)
}

// Returns the margin that the faint specks ask for, or 0 unless what isn't flat is grainy.
fn speck_margin(picture: Picture, rows: [Band], flat_count: Int) -> Int {
  claim result <= 896

  parts = parallel.map(rows, band => faint_specks(picture, band))
  signs = parts.sum(part => part.signs)
  if signs < max(min_signs, (block_count(picture) - flat_count) / blocks_per_sign) { return 0 }

  (count, total_height) = (parts.sum(part => part.count), parts.sum(part => part.total_height))
  min(max_margin, margin_per_height * total_height / count - margin_per_height / 2)
}

// Clean dots and hairlines make specks too, so only some of them are signs of noise.
data Specks { count: Int = 0, total_height: Int = 0, signs: Int = 0 }

// Tallies the specks of up to `max_height` on the band's odd rows.
simd fn faint_specks(picture: Picture, band: Band) -> Specks {
  require 0 <= band.top <= picture.height, band.bottom <= band.top + bands.max_size
  claim never panics

  var specks = Specks {}
  for y in band.top.round_down(2) + 1..min(band.bottom, picture.height - 1) by 2 {
    (above, below) = (picture.nearest_row(y - 1), picture.nearest_row(y + 1))
    found = row_specks(above, picture.nearest_row(y), below)
    specks.count += found.count
    specks.total_height += found.total_height
    specks.signs += found.signs
  }

  specks
}

inline fn row_specks(above: [u8], row: [u8], below: [u8]) -> Specks {
  require above.size == row.size, below.size == row.size, row.size < 1 << 31
  claim 0 <= result.count <= row.size and 0 <= result.signs <= row.size
  claim 0 <= result.total_height <= 255 * row.size

  var count = 0, total_height = 0, signs = 0
  for x in 1..row.size - 2 {
    (here, next) = (faint_height(above, row, below, x), faint_height(above, row, below, x + 1))

    // Noise puts a bright speck beside a dark one, with other levels around them. In a drawing of
    // two levels, each would stand out by the whole gap between them.
    gap = max(row[x], row[x + 1]) - min(row[x], row[x + 1])
    is_pair = min(here, next) > 0 and here + next <= gap

    // Where it's nearly all clipped, it leaves lone pixels that are a level off an even ground.
    (darkest, brightest) = noise.side_range(above, row, below, x)
    is_lone = here == 1 and darkest == brightest

    count += u8(here > 0)
    total_height += here
    signs += u8(is_pair or is_lone)
  }

  Specks { count, total_height, signs }
}

inline fn faint_height(above: [u8], row: [u8], below: [u8], x: Int) -> u8 {
  height = noise.speck_height(above, row, below, x)
  if height <= max_height { height } else { 0 }
}
