// A set of pixels, with one bit for each, so that a large picture's set still fits in the cache.

import ./neighbors { Neighbors }
import ./pictures { Point, Side }

// It has an empty border, one pixel wide, so reading a pixel's neighbors has no special cases.
pub type Bitmap { bytes: List<u8>, row_size: Side }

pub fn Bitmap.new(width: Side, height: Side) -> Bitmap {
  row_size = width / 8 + 2
  Bitmap { bytes: List.filled(row_size * (height + 2), u8(0)), row_size }
}

// Returns an empty set for a picture of the same size.
pub fn Bitmap.blank_copy(self) -> Bitmap {
  Bitmap { bytes: List.filled(@bytes.size, u8(0)), row_size: @row_size }
}

pub inline fn Bitmap.has(self, point: Point) -> Bool {
  (@bytes.load_le16(@offset(point)) & bit(point)) != 0
}

pub inline fn Bitmap.add(edit self, point: Point) {
  at = @offset(point)
  @bytes.store_le16(at, @bytes.load_le16(at) | bit(point))
}

pub inline fn Bitmap.remove(edit self, point: Point) {
  at = @offset(point)
  @bytes.store_le16(at, @bytes.load_le16(at) & ~bit(point))
}

// Returns those of a pixel's neighbors that are in the set.
pub inline fn Bitmap.around(self, point: Point) -> Neighbors {
  at = @offset(point)
  shift = Int(point.x) & 7
  above = (Int(@bytes.load_le16(at - @row_size)) >> shift) & 0b111
  beside = (Int(@bytes.load_le16(at)) >> shift) & 0b101
  below = (Int(@bytes.load_le16(at + @row_size)) >> shift) & 0b111
  above | (beside << 3) | (below << 6)
}

// Returns where the 16 bits start that hold a pixel and its left and right neighbors. Every access
// takes just those 16, so that the processor can pass a recent store straight to a load.
inline fn Bitmap.offset(self, point: Point) -> Int {
  (Int(point.y) + 1) * @row_size + (Int(point.x) >> 3)
}

inline fn bit(point: Point) -> u16 { u16(2) << (Int(point.x) & 7) }
