// Measures a picture's grain, for noise.stet to choose a margin from. A *speck* is a pixel that's
// brighter or darker than all four that share a side with it. The faint ones are tallied in square
// areas, and the flat blocks are counted.

import ./bands { Band }
import ./pictures { Picture }

// A picture has a flat area if one in this many of its 4 by 4 blocks is all one level. Noise whose
// deviation is as low as half a level leaves only one in 300.
const blocks_per_flat_block = 64

// A speck that stands out by more than this is a mark, and not camera noise.
const max_height = 24

// After digital gain, or from a sensor with few bits, levels may be this far apart.
const max_level_step = 4

// The rest is grainy if it has a sign of noise in this many blocks, and at least a few in all.
// Noise has one in 10 or more however it's clipped, and a tangle of soft hairlines one in 60.
const blocks_per_sign = 24
const min_signs = 4

const area_size = 32

// What a grainy area needs. It has 512 pixels on odd rows, and noise makes specks of 200 of them,
// and signs of 100.
const min_area_specks = 32
const min_area_signs = 8

// What the specks say of a band, or of a whole picture.
pub type Grain {
  pub readonly flat_blocks: Int = 0,
  // All its faint specks.
  pub readonly specks: Specks = Specks {},
  // Those of the grainy area in which they're highest, on average.
  pub readonly noisiest_area: Specks? = none,
}

// Clean dots and hairlines make specks too, so only some of them are signs of noise.
pub data Specks { count: Int = 0, total_height: Int = 0, tallest: Int = 0, signs: Int = 0 }

// It multiplies before it divides, so that only the result is rounded.
pub fn Specks.mean_height_times(self, factor: Int) -> Int { factor * @total_height / @count }

fn Specks.are_higher_than(self, other: Specks) -> Bool {
  @total_height * other.count > other.total_height * @count
}

// Specks that are all one height are clean marks, or noise that's too slight to need a margin.
fn Specks.vary(self) -> Bool { @total_height < @count * @tallest }

fn is_grainy_area(specks: Specks) -> Bool {
  specks.count >= min_area_specks and specks.signs >= min_area_signs and specks.vary()
}

// Looks at the blocks and the areas that start in a band.
pub fn Grain.new(picture: Picture, band: Band) -> Grain {
  var grain = Grain { flat_blocks: flat_blocks(picture, band) }
  for top in band.top.round_up(area_size)..band.bottom by area_size {
    for left in 0..picture.width - 3 by lanes {
      for specks in faint_specks(picture, left, top) {
        grain.add(Grain {
          specks,
          noisiest_area: if is_grainy_area(specks) { specks } else { none },
        })
      }
    }
  }

  grain
}

pub fn Grain.sum(parts: [Grain]) -> Grain {
  var grain = Grain {}
  for part in parts { grain.add(part) }
  grain
}

fn Grain.add(edit self, other: Grain) {
  @flat_blocks += other.flat_blocks
  @specks.count += other.specks.count
  @specks.total_height += other.specks.total_height
  @specks.tallest = max(@specks.tallest, other.specks.tallest)
  @specks.signs += other.specks.signs

  area = other.noisiest_area else return
  if @noisiest_area is some(own) and not area.are_higher_than(own) { return }
  @noisiest_area = area
}

pub fn Grain.has_flat_area(self, picture: Picture) -> Bool {
  @flat_blocks > 0 and @flat_blocks * blocks_per_flat_block >= block_count(picture)
}

// Whether the rest of the picture is grainy, apart from its flat blocks.
pub fn Grain.is_grainy(self, picture: Picture) -> Bool {
  needed = max(min_signs, (block_count(picture) - @flat_blocks) / blocks_per_sign)
  @specks.signs >= needed and @specks.vary()
}

fn block_count(picture: Picture) -> Int { (picture.width / 4) * (picture.height / 4) }

// Counts the 4 by 4 blocks that start in the band and are all one level.
simd fn flat_blocks(picture: Picture, band: Band) -> Int {
  require 0 <= band.top <= picture.height, band.bottom <= band.top + bands.max_size
  claim never panics

  var count = 0
  for y in band.top.round_up(4)..min(band.bottom, picture.height - 3) by 4 {
    (a, b) = (picture.nearest_row(y), picture.nearest_row(y + 1))
    (c, d) = (picture.nearest_row(y + 2), picture.nearest_row(y + 3))
    count += row_flat_blocks(a, b, c, d)
  }

  count
}

inline fn row_flat_blocks(a: [u8], b: [u8], c: [u8], d: [u8]) -> Int {
  require b.size == a.size, c.size == a.size, d.size == a.size, a.size < 1 << 31
  claim 0 <= result <= a.size

  var count: u32 = 0
  for i in 0..a.size / 4 {
    first = a.load_le32(4 * i)
    changes = (first ^ first.rotate_left(8))
      | (first ^ b.load_le32(4 * i))
      | (first ^ c.load_le32(4 * i))
      | (first ^ d.load_le32(4 * i))
    count += u32(changes == 0)
  }

  count
}

// The widest vector holds a row of two areas.
const lanes = 2 * area_size

// Tallies the specks of up to `max_height` on the odd rows of two areas that lie side by side. The
// picture's first column and its last two have none, so `left` counts from the second.
simd fn faint_specks(picture: Picture, left: Int, top: Int) -> [Specks; 2] {
  require 0 <= left < picture.width - 3, 0 <= top < picture.height
  claim never panics

  // A short last run is tallied as the end of a whole one, if the row has room for that.
  size = picture.width - 3
  start = max(0, min(left, size - lanes))
  columns = if size >= lanes {
    tally_columns(picture, start, lanes, top)
  } else {
    tally_columns(picture, start, size, top)
  }

  [columns.area_at(left - start), columns.area_at(left - start + area_size)]
}

// A tally for each of a run of columns, and then zeros, so that an area may be cut short.
type Columns {
  counts: [u8; 2 * lanes] = [0; 2 * lanes],
  heights: [u16; 2 * lanes] = [0; 2 * lanes],
  tallest: [u8; 2 * lanes] = [0; 2 * lanes],
  signs: [u8; 2 * lanes] = [0; 2 * lanes],
}

inline fn tally_columns(picture: Picture, start: Int, size: Int, top: Int) -> Columns {
  require 0 <= start,
    0 <= size <= lanes,
    start + size + 3 <= picture.width,
    0 <= top < picture.height

  var counts = [u8(0); lanes], heights = [u16(0); lanes]
  var tallest = [u8(0); lanes], signs = [u8(0); lanes]
  var above = picture.nearest_row(top)[start..][..size + 3]
  for i in 0..min(area_size, picture.height - 1 - top) / 2 {
    invariant every k in 0..lanes {
      counts[k] <= i and signs[k] <= i and heights[k] <= max_height * i
    }

    y = top + 2 * i + 1
    row = picture.nearest_row(y)[start..][..size + 3]
    below = picture.nearest_row(y + 1)[start..][..size + 3]

    // As one loop, this is a third slower.
    for k in 0..size { signs[k] += u8(is_sign(above, row, below, k + 1)) }
    for k in 0..size {
      height = faint_height(above, row, below, k + 1)
      counts[k] += u8(height > 0)
      heights[k] += height
      tallest[k] = max(tallest[k], height)
    }

    above = below
  }

  var columns = Columns {}
  for k in 0..lanes {
    (columns.counts[k], columns.heights[k]) = (counts[k], heights[k])
    (columns.tallest[k], columns.signs[k]) = (tallest[k], signs[k])
  }

  columns
}

inline fn Columns.area_at(self, first: Int) -> Specks {
  require 0 <= first <= lanes + area_size

  var count: u32 = 0, total_height: u32 = 0, tallest: u8 = 0, signs: u32 = 0
  for k in 0..area_size {
    count += @counts[first + k]
    total_height += @heights[first + k]
    tallest = max(tallest, @tallest[first + k])
    signs += @signs[first + k]
  }

  Specks { count, total_height, tallest, signs }
}

inline fn is_sign(above: [u8], row: [u8], below: [u8], x: Int) -> Bool {
  (here, next) = (faint_height(above, row, below, x), faint_height(above, row, below, x + 1))

  // Noise puts a bright speck beside a dark one, with other levels around them. In a drawing of two
  // levels, each would stand out by the whole gap between them.
  gap = max(row[x], row[x + 1]) - min(row[x], row[x + 1])
  is_pair = min(here, next) > 0 and here + next <= gap

  // Where it's nearly all clipped, it leaves lone pixels that are a step off an even ground.
  (darkest, brightest) = side_range(above, row, below, x)
  is_lone = 0 < here <= max_level_step and darkest == brightest

  is_pair or is_lone
}

inline fn faint_height(above: [u8], row: [u8], below: [u8], x: Int) -> u8 {
  height = speck_height(above, row, below, x)
  if height <= max_height { height } else { 0 }
}

// Returns the sum of how far the specks stand out, faint or not, on the band's odd rows.
pub simd fn speckle(picture: Picture, band: Band) -> Int {
  require 0 <= band.top <= picture.height, band.bottom <= band.top + bands.max_size
  claim never panics

  if picture.width < 3 { return 0 }
  var total = 0
  for y in band.top.round_down(2) + 1..min(band.bottom, picture.height - 1) by 2 {
    (above, below) = (picture.nearest_row(y - 1), picture.nearest_row(y + 1))
    total += row_speckle(above, picture.nearest_row(y), below)
  }

  total
}

inline fn row_speckle(above: [u8], row: [u8], below: [u8]) -> Int {
  require above.size == row.size, below.size == row.size, row.size < 1 << 31
  claim 0 <= result <= 255 * row.size

  var total = 0
  for x in 1..row.size - 1 { total += speck_height(above, row, below, x) }
  total
}

// Returns how far a pixel stands out, or 0 if it isn't a speck.
inline fn speck_height(above: [u8], row: [u8], below: [u8], x: Int) -> u8 {
  (darkest, brightest) = side_range(above, row, below, x)

  // At most one of these is above 0.
  row[x].saturating_sub(brightest) | darkest.saturating_sub(row[x])
}

// Returns the darkest and the brightest of the four pixels that share a side with one.
inline fn side_range(above: [u8], row: [u8], below: [u8], x: Int) -> (u8, u8) {
  darkest = min(min(row[x - 1], row[x + 1]), min(above[x], below[x]))
  brightest = max(max(row[x - 1], row[x + 1]), max(above[x], below[x]))
  (darkest, brightest)
}
