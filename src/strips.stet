// A strip is the part of a band that's in one column of cells, with a margin around it. Each of its
// rows fits in a word, so a vector can work on 8 rows at once, and a shift reaches sideways.

import ./bands { Band }
import ./bitmap { Bitmap, block_words }
import ./gradient { Strength }
import ./pictures { Point }
import ./tiles { cell_width, lanes }

// A strip has the crests this far beyond its own pixels, and the strengths one pixel further.
pub const margin = 2

pub const strip_pitch = 2 * lanes

// Work is done in whole blocks of rows, which may run past the last.
pub const max_rows = bands.max_size + 2 * (margin + 1)
pub const plane_rows = max_rows + block_words

pub type Row = Int where 0 <= it < plane_rows
type BlockStart = Int where 0 <= it < max_rows

// A bit for each pixel of a strip. It's kept as bytes so that half a row can be stored at once.
pub data Plane { bytes: [u8; 8 * plane_rows] = [0; 8 * plane_rows] }

pub inline fn Plane.row(self, i: Row) -> u64 { @bytes.load_le64(8 * i) }
pub inline fn Plane.set_row(edit self, i: Row, bits: u64) { @bytes.store_le64(8 * i, bits) }

pub inline fn Plane.set_half(edit self, i: Row, half: Int, bits: u32) {
  @bytes.store_le32(8 * i + 4 * half, bits)
}

// Sets the rows from `top` up to `bottom`, and any others in the last block, to what `f` returns.
pub inline fn Plane.set_rows(edit self, top: Row, bottom: Int, f: fn(Row) -> u64) {
  for first in top..bottom by block_words {
    var block = [u64(0); block_words]
    for k in 0..block_words { block[k] = f(first + k) }
    for k in 0..block_words { @set_row(first + k, block[k]) }
  }
}

pub type Strip {
  // The first column of its own pixels, and their rows.
  pub left: Int = 0,
  pub own: Band = Band { top: 0, bottom: 0 },
  // The picture's row for row 0, and how many rows there are. The first and last have no crests.
  pub top: Int = 0,
  pub row_count: Int where 0 <= it <= max_rows = 0,
  // In rows that are `strip_pitch` apart.
  pub strengths: List<Strength> = List.filled(plane_rows * strip_pitch + lanes, Strength(0)),
  // The crests that are at least weak.
  pub crests: Plane = Plane {},
  // The pixels that are strong, whether or not they're crests.
  pub strong: Plane = Plane {},
}

// The bit of a strip's first own pixel, and the bits of them all.
pub const first_own_bit = margin + 1
pub const own_bits: u64 = ((1 << cell_width) - 1) << first_own_bit

// Moves the strip to other pixels of a picture. The caller then fills it in.
pub inline fn Strip.move_to(edit self, left: Int, own: Band, height: Int) {
  band = own.widened(margin, height)
  (@left, @own, @top, @row_count) = (left, own, band.top - 1, band.bottom - band.top + 2)
}

pub inline fn Strip.point(self, i: Row, bit: Int) -> Point {
  Point { x: i32(@left - first_own_bit + bit), y: i32(@top + i) }
}

// Adds the strip's own crests to `edges`. Its first column is even, so they fit in 8 bytes.
pub inline fn Strip.add_to(self, edit edges: Bitmap) {
  edges.add_column(@left, @own, y => (@crests.row(y - @top) & own_bits) >> first_own_bit)
}

// Visits the row and bit of each own pixel that `choose` sets in its row's word.
pub inline fn Strip.each_own(self, choose: fn(Row) -> u64, visit: fn(Row, Int)) {
  end = Row(@own.bottom - @top)
  for first in Row(@own.top - @top)..end by 64 {
    var filled: u64 = 0
    for block in first..min(first + 64, end) by block_words {
      start = BlockStart(block)
      var bits: u8 = 0
      for k in 0..block_words {
        bits |= if (choose(start + k) & own_bits) != 0 { u8(1) << k } else { 0 }
      }

      filled |= u64(bits) << (block - first)
    }

    if end - first < 64 { filled &= (1 << (end - first)) - 1 }
    bitmap.each_bit(filled, k => {
      bitmap.each_bit(choose(first + k) & own_bits, bit => visit(first + k, bit))
    })
  }
}
