// The passes work on one tile of a band at a time, so that their rows stay in the fastest cache,
// and nothing as large as the picture is stored. The first pass, which is here, blurs a tile with
// the 5 by 5 binomial kernel, [1 4 6 4 1] down and then across.

part proofs/tiles

import ./bands { Band }
import ./model
import ./pictures { Picture }

// A brightness in sixteenths of a gray level. That's as fine as lets every pass use 16-bit lanes.
pub type Level = u16 where it <= 16 * 255

// The number of 16-bit lanes in the widest vector.
pub const lanes = 32

// Each lane's own number, for loops that treat the lanes differently.
pub const lane_numbers = numbered_lanes()

fn numbered_lanes() -> [u16; lanes] {
  var numbers = [u16(0); lanes]
  for k in 0..lanes { numbers[k] = u16(k) }
  numbers
}

// A tile reads four vectors of pixels from each row. The three passes use up 4 at each side, and
// thinning needs to see 2 more.
pub const pitch = 4 * lanes
const overlap = 6
pub const tile_width = pitch - 2 * overlap

// After the blur, the work is done on half a tile at a time.
pub const cell_width = tile_width / 2

// How far left of the tile its levels start.
pub const level_margin = overlap - 2

// The blur down starts this many rows before its first result.
const lead_rows = 4

// Room for the levels of any of a band's tiles. They're computed in place.
pub type Tile { buffer: List<Level> }

pub fn Tile.new(row_count: Int) -> Tile {
  require 0 <= row_count <= 1 << 32
  claim result.row_count() == row_count

  Tile { buffer: List.filled((lead_rows + row_count) * pitch + lanes, Level(0)) }
}

// The number of rows that it has room for.
pub fn Tile.row_count(self) -> Int { (@buffer.size - lanes) / pitch - lead_rows }

// The levels, in rows that are `pitch` apart. The last four lanes of a row mean nothing, and nor do
// those that are more than a pixel outside the picture.
pub inline fn Tile.levels(self) -> [Level] { @buffer[lead_rows * pitch..] }

// A rectangle of a picture, for claims. It leaves out column `right` and row `bottom`.
pub spec data Patch { picture: Picture, left: Int, top: Int, right: Int, bottom: Int }

// The same patch, less its first columns and rows.
pub spec fn Patch.skip(self, across: Int, down: Int) -> Patch {
  Patch { ..self, left: @left + across, top: @top + down }
}

// Whether these are the model's levels for the patch, in rows that are `pitch` apart. Columns that
// are more than a pixel outside the picture may hold anything.
pub spec fn Patch.is_in(self, levels: [Level]) -> Bool {
  every at, level in levels {
    (x, y) = (@left + at % pitch, @top + at / pitch)
    if x < @right and y < @bottom and -1 <= x <= @picture.width {
      level == model.level(@picture, x, y)
    }
  }
}

// A slice that starts further into a patch's levels has the rest of the patch.
pub proof fn slice_has_rest(patch: Patch, levels: [Level], across: Int, down: Int, slice: [Level]) {
  require patch.is_in(levels), patch.right - patch.left <= pitch, across >= 0, down >= 0
  require slice.is_empty() or down * pitch + across + slice.size <= levels.size
  require every at, level in slice { level == levels[down * pitch + across + at] }
  claim patch.skip(across, down).is_in(slice)
}

pub spec fn Tile.has(self, patch: Patch) -> Bool {
  @buffer.size >= lead_rows * pitch and patch.is_in(@levels())
}

// What `Tile.smooth` fills in.
pub spec fn patch_of(picture: Picture, left: Int, top: Int, bottom: Int) -> Patch {
  Patch { picture, left: left - level_margin, top, right: left + tile_width + level_margin, bottom }
}

// Smooths a band of the tile whose first column is `left`. The levels just outside the picture are
// copies of those on its border.
pub fn Tile.smooth(edit self, picture: Picture, left: Int, band: Band) {
  require 0 <= left < picture.width, picture.height > 0
  require -overlap <= band.top < picture.height
  require max(band.top, 0) < band.bottom <= picture.height + overlap
  require band.bottom <= band.top + @row_count()
  claim never panics
  claim terminates
  claim @row_count() == (old self).row_count()
  claim @has(patch_of(picture, left, band.top, band.bottom))

  edit buffer = @buffer[..(lead_rows + band.bottom - band.top) * pitch + lanes]
  blur_pixels(picture, left - overlap, band.top - 2, edit buffer)

  edit levels = buffer[lead_rows * pitch..]
  repeat_sides(edit levels, pitch, level_margin - left, level_margin - left + picture.width)
  repeat_ends(edit levels, pitch, band, picture.height)
}

// Copies the picture's first and last columns one lane outward, if they're in these rows. The
// picture covers the lanes from `start` up to `end`.
pub inline fn repeat_sides<T: Plain>(edit values: [T], row_size: Int, start: Int, end: Int) {
  spec is_tile =
    row_size == pitch and values.size % pitch == lanes and max(start, 0) < min(end, pitch)

  claim if is_tile {
    every at in 0..values.size - lanes {
      if start - 1 <= at % pitch <= end {
        identical(values[at], (old values)[at + Int(at % pitch < start) - Int(at % pitch == end)])
      }
    }
  }

  if start > 0 {
    for at in start..values.size - lanes by row_size {
      invariant if is_tile { at % pitch == start }
      invariant if is_tile {
        every i in 0..values.size - lanes {
          identical(values[i], (old values)[i + Int(i < at - 1 and i % pitch == start - 1)])
        }
      }

      values[at - 1] = values[at]
    }
  }

  spec before = values
  if end < row_size {
    for at in end..values.size - lanes by row_size {
      invariant if is_tile { at % pitch == end }
      invariant if is_tile {
        every i in 0..values.size - lanes {
          identical(values[i], before[i - Int(i < at and i % pitch == end)])
        }
      }

      values[at] = values[at - 1]
    }
  }
}

// Fills those of a band's rows that are above or below the picture with copies of its nearest row.
pub inline fn repeat_ends<T: Plain>(edit values: [T], row_size: Int, band: Band, height: Int) {
  claim if row_size == pitch
      and band.top < height
      and band.bottom > 0
      and height > 0
      and (band.bottom - band.top) * pitch <= values.size {
    every at in 0..(band.bottom - band.top) * pitch {
      y = band.top + at / pitch
      identical(values[at], (old values)[at + (pictures.nearest(y, height) - y) * pitch])
    }
  }

  for i in 0..-band.top {
    values.copy_items(-band.top * row_size, i * row_size, row_size)
  }

  for i in height - band.top..band.bottom - band.top {
    values.copy_items((i - 1) * row_size, i * row_size, row_size)
  }
}

// Fills `out` with the blur of the pixels from column `left` and row `top` on. Beyond the picture's
// sides it takes whatever bytes are there, and what comes of them is replaced or ignored.
fn blur_pixels(picture: Picture, left: Int, top: Int, edit out: [Level]) {
  proved require -overlap <= left < picture.width - overlap and top < picture.height
  proved require out.size / pitch <= (1 << 31) + 32
  claim are_blurred(out, Source { picture, left, top }, out.size / pitch)

  spec source = Source { picture, left, top }
  (last, stride) = (picture.height - 1, picture.stride)
  first_read = top.clamp(0, last)
  last_read = (top + out.size / pitch - 1).clamp(0, last)
  (start, end) = (first_read * stride + left, last_read * stride + left + pitch)
  inside = Lanes { start: -left, end: picture.width - left }
  if start >= 0 and end <= picture.pixels.size {
    return blur(
      picture.pixels[start..end],
      stride,
      i8(top - first_read),
      inside,
      edit out,
      proof_only(source),
    )
  }

  // At the picture's first and last corners there are no bytes to take.
  var padded = List.filled((last_read - first_read + 1) * pitch, u8(0))
  (from, to) = (max(left, 0), min(left + pitch, picture.width))
  for y in first_read..last_read + 1 {
    invariant are_copied(padded, source, first_read, y)

    edit row = padded.chunk(y - first_read, pitch)
    row[from - left..to - left].copy_from(picture.nearest_row(y)[from..to])
  }

  blur(padded, pitch, i8(top - first_read), inside, edit out, proof_only(source))
}

type SumOf1 = u16 where it <= 255
type SumOf2 = u16 where it <= 2 * 255
type SumOf4 = u16 where it <= 4 * 255
type SumOf8 = u16 where it <= 8 * 255

// The lanes that the picture covers. They may go far beyond the tile's.
data Lanes { start: Int, end: Int }

// The blur across follows this many rows behind, by when the sums that it reads have been stored.
const lag = lead_rows

// Blurs from row `top` of `pixels`, whose first and last rows stand in for those beyond them. The
// two directions share a loop, since one mostly waits for memory and the other for arithmetic.
simd fn blur(
  pixels: [u8],
  stride: pictures.Side,
  top: i8,
  inside: Lanes,
  edit out: [Level],
  source: ProofOnly<Source>,
) {
  require pixels.size >= pitch
  proved require inside.start == -source.left and inside.end == source.picture.width - source.left
  proved require inside.start <= overlap < inside.end and out.size / pitch <= (1 << 31) + 32
  proved require every i in 0..out.size / pitch {
    is_row_at(pixels, row_start(top + i, stride, pixels.size), source, i)
  }

  claim are_blurred(out, source, out.size / pitch)

  var ones = [SumOf1(0); pitch], twos = [SumOf2(0); pitch]
  var fours = [SumOf4(0); pitch], eights = [SumOf8(0); pitch]
  var at = top * stride
  (row_count, is_at_side) = (out.size / pitch, inside.start > 0 or inside.end < pitch)
  for i in 0..row_count {
    invariant at == (top + i) * stride
    invariant every k in 0..pitch {
      are_running_sums(ones[k], twos[k], fours[k], eights[k], source, k, i)
    }

    // The last few rows still hold sums, and those before them are finished.
    invariant are_blurred(out, source, i - lag)
    invariant are_summed(out, source, i - lag, i)

    start = at.clamp(0, pixels.size - pitch)
    row = pixels[start..][..pitch]
    at += stride

    // These are the two cache lines of this row that the next tile will add.
    pixels.prefetch(start + tile_width + pitch - 64)
    pixels.prefetch(start + tile_width + pitch)

    // Adding each row to the one before it, four times over, gives the kernel.
    edit sums = out[i * pitch..][..pitch]
    prove every k in 0..pitch {
      if source.covers(k, 0) { row[k] == source.pixel(k, i) }
    }

    for k in 0..pitch {
      invariant every j in 0..k {
        are_running_sums(ones[j], twos[j], fours[j], eights[j], source, j, i + 1)
      }

      invariant every j in 0..k {
        if i >= lead_rows and source.covers(j, 0) { sums[j] == source.sum(j, i) }
      }

      one = u16(row[k])
      two = one + ones[k]
      four = two + twos[k]
      eight = four + fours[k]
      sums[k] = eight + eights[k]
      (ones[k], twos[k], fours[k], eights[k]) = (one, two, four, eight)
    }

    if is_at_side { repeat_sums(edit sums, inside) }
    prove every k in 0..pitch {
      if i >= lead_rows and source.covers(k, 2) { sums[k] == source.sum(k, i) }
    } by {
      sums_repeat(source.picture, source.left + k, source.top + i - 2)
    }

    if i >= lead_rows + lag { blur_row(edit out, i - lag, source) }
  }

  for i in max(row_count - lag, lead_rows)..row_count {
    invariant are_blurred(out, source, i) and are_summed(out, source, i, row_count)

    blur_row(edit out, i, source)
  }
}

// Repeats the picture's first and last columns as far outward as the blur across reaches.
inline fn repeat_sums(edit sums: [Level], inside: Lanes) {
  proved require inside.start <= overlap < inside.end and sums.size == pitch
  claim every k in max(inside.start - 2, 0)..min(inside.end + 2, pitch) {
    sums[k] == (old sums)[max(inside.start, min(k, inside.end - 1))]
  }

  for k in 1..=2 {
    if inside.start >= k { sums[inside.start - k] = sums[inside.start] }
    if inside.end + k <= pitch { sums[inside.end - 1 + k] = sums[inside.end - 1] }
  }
}

// Turns row `i` from sums into levels.
inline fn blur_row(edit out: [Level], i: Int, source: ProofOnly<Source>) {
  proved require i >= lead_rows
    and are_blurred(out, source, i)
    and are_summed(out, source, i, i + 1)
  claim are_blurred(out, source, i + 1)
  claim every at in (i + 1) * pitch..out.size { out[at] == (old out)[at] }

  blur_across(edit out[i * pitch..][..pitch + 4])

  // Each lane now has the kernel of five sums.
  prove every at in i * pitch..(i + 1) * pitch { out[at] == kernel(old out, at) }

  // That's the model's level, wherever all five are from this row.
  prove every at in i * pitch..(i + 1) * pitch - 4 {
    if source.covers(at % pitch + 2, 0) { out[at] == source.level(at % pitch, i) }
  } by {
    // The sums are the blur down, so their kernel is the blur both ways.
    kernel_of_sums(old out, source, i, at - i * pitch)
  }
}

// Each level takes the place of the first of the five sums that it's made from.
inline fn blur_across(edit row: [Level]) {
  proved require row.size == pitch + 4
  claim every x, level in row {
    level == if x < pitch { kernel(old row, x) } else { (old row)[x] }
  }

  for at in 0..pitch by lanes {
    invariant every x, level in row {
      level == if x < at { kernel(old row, x) } else { (old row)[x] }
    }

    var blurred = [Level(0); lanes]
    for k in 0..lanes {
      x = at + k
      blurred[k] = (row[x] + row[x + 4] + 4 * (row[x + 1] + row[x + 3]) + 6 * row[x + 2] + 8) >> 4
    }

    for k in 0..lanes { row[at + k] = blurred[k] }
  }
}
