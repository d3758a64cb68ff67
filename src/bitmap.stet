// A set of pixels, with one bit for each, so that a large picture's set still fits in the cache.

import masks
import ./bands { Band }
import ./neighbors { Direction, Neighbors }
import ./pictures { Point, Side }

// A pixel's position as one number, `y * stride + x`, so that places are in reading order.
pub type Place = Int

// It holds a band of a picture's rows. Each row ends with at least one empty bit, and there's an
// empty row above and below, so reading a pixel's neighbors has no special cases.
pub type Bitmap {
  pub bytes: List<u8>,
  pub readonly width: Side,
  // The number of bytes in a row. It's a power of two, so that a place's column is its low bits.
  pub readonly row_size: Int where 8 <= it <= 1 << 28,
  // Where the picture's first row would be in `bytes`.
  pub readonly origin: Int where -(1 << 60) <= it <= 1 << 29,
}

// Vector code takes this many words, of 64 pixels each, at once.
pub const block_words = 8
pub const block_bytes = 8 * block_words

// Returns an empty set for a whole picture.
pub fn Bitmap.new(width: Side, height: Side) -> Bitmap {
  Bitmap.for_band(width, Band { top: 0, bottom: height })
}

// Returns an empty set for one band. A place means the same pixel in all of a picture's sets.
pub fn Bitmap.for_band(width: Side, band: Band) -> Bitmap {
  row_size = max(8, 1 << (width / 8).bit_width())

  // A block may run past the last row, and reads a word beyond each of its ends.
  size = 8 + row_size * (band.bottom - band.top + 2) + block_bytes + 8
  Bitmap { bytes: List.filled(size, u8(0)), width, row_size, origin: 8 + row_size * (1 - band.top) }
}

// Returns an empty set for the same rows.
pub fn Bitmap.blank_copy(self) -> Bitmap {
  Bitmap { ..self, bytes: List.filled(@bytes.size, u8(0)) }
}

// Returns a set that has only a band of this one's rows.
pub fn Bitmap.copy_of(self, band: Band) -> Bitmap {
  var part = Bitmap.for_band(@width, band)
  part.rows(band).copy_from(@rows(band))
  part
}

// Returns the bytes of a band's rows.
pub inline fn Bitmap.rows(self, band: Band) -> edit [u8] {
  @bytes[@origin + band.top * @row_size..@origin + band.bottom * @row_size]
}

pub inline fn Bitmap.stride(self) -> Int { 8 * @row_size }
pub inline fn Bitmap.row_start(self, y: Int) -> Place { y * @stride() }
pub inline fn Bitmap.place(self, point: Point) -> Place { @row_start(point.y) + point.x }

pub inline fn Bitmap.point(self, place: Place) -> Point {
  Point { x: i32(place & (@stride() - 1)), y: i32(place >> (@stride() - 1).bit_width()) }
}

// Returns the place of a pixel's neighbor.
pub inline fn Bitmap.step(self, from: Place, direction: Direction) -> Place {
  from + @place(neighbors.step(Point { x: 0, y: 0 }, direction))
}

pub inline fn Bitmap.has(self, place: Place) -> Bool {
  (@bytes.load_le16(@offset(place)) & bit(place)) != 0
}

pub inline fn Bitmap.add(edit self, place: Place) {
  at = @offset(place)
  @bytes.store_le16(at, @bytes.load_le16(at) | bit(place))
}

pub inline fn Bitmap.remove(edit self, place: Place) {
  at = @offset(place)
  @bytes.store_le16(at, @bytes.load_le16(at) & ~bit(place))
}

// Adds a word's pixels to each row of a band, from column `left` on. They have to fit in the 8
// bytes that start with that column's.
pub inline fn Bitmap.add_column(edit self, left: Int, band: Band, pixels_in: fn(Int) -> u64) {
  (row_size, shift) = (@row_size, left & 7)
  edit bytes = @bytes[..]
  var at = @origin + band.top * row_size + left / 8
  for y in band.top..band.bottom {
    bytes.store_le64(at, bytes.load_le64(at) | (pixels_in(y) << shift))
    at += row_size
  }
}

// Removes the pixels that connect to those in `pending`, and visits both kinds. That empties the
// list.
pub inline fn Bitmap.remove_connected(edit self, edit pending: List<Place>, visit: fn(Place)) {
  while pending.pop() is some(place) {
    visit(place)
    neighbors.each_direction(@around(place), direction => {
      next = @step(place, direction)
      @remove(next)
      pending.push(next)
    })
  }
}

// Returns those of a pixel's neighbors that are in the set.
pub inline fn Bitmap.around(self, place: Place) -> Neighbors {
  at = @offset(place)
  shift = (place - 1) & 7
  above = (Int(@bytes.load_le16(at - @row_size)) >> shift) & 0b111
  beside = (Int(@bytes.load_le16(at)) >> shift) & 0b101
  below = (Int(@bytes.load_le16(at + @row_size)) >> shift) & 0b111
  above | (beside << 3) | (below << 6)
}

// Returns where the 16 bits start that hold a pixel and its left and right neighbors. Every access
// takes just those 16, so that the processor can pass a recent store straight to a load.
inline fn Bitmap.offset(self, place: Place) -> Int { ((place - 1) >> 3) + @origin }

inline fn bit(place: Place) -> u16 { u16(2) << ((place - 1) & 7) }

// A word of pixels. Each other field has, in the same bits, those pixels' neighbors on one side.
pub data Window {
  here: u64,
  north_west: u64,
  north: u64,
  north_east: u64,
  west: u64,
  east: u64,
  south_west: u64,
  south: u64,
  south_east: u64,
}

// Returns what `f` makes of each word's window, for the block that starts at a word's first place.
pub inline fn Bitmap.map_block(
  self,
  start: Place,
  f: fn(Int, Window) -> u64,
) -> [u64; block_words] {
  at = (start >> 3) + @origin - 8
  above = @bytes[at - @row_size..][..block_bytes + 16]
  row = @bytes[at..][..block_bytes + 16]
  below = @bytes[at + @row_size..][..block_bytes + 16]

  var words = [u64(0); block_words]
  for k in 0..block_words {
    (north_west, north, north_east) = word_and_sides(above, k)
    (west, here, east) = word_and_sides(row, k)
    (south_west, south, south_east) = word_and_sides(below, k)
    words[k] = f(k, Window {
      here,
      north_west,
      north,
      north_east,
      west,
      east,
      south_west,
      south,
      south_east,
    })
  }

  words
}

inline fn word_and_sides(row: [u8], k: Int) -> (u64, u64, u64) {
  (before, word, after) =
    (row.load_le64(8 * k), row.load_le64(8 * k + 8), row.load_le64(8 * k + 16))
  ((word <<% 1) | (before >> 63), word, (word >> 1) | (after <<% 63))
}

// Returns the block that starts at a word's first place.
pub inline fn Bitmap.block(self, start: Place) -> [u64; block_words] {
  bytes = @bytes[(start >> 3) + @origin..][..block_bytes]
  var words = [u64(0); block_words]
  for k in 0..block_words { words[k] = bytes.load_le64(8 * k) }
  words
}

// A search tests this many words before it visits what it found, so that it seldom branches.
const batch_words = 64

// Visits, in reading order, the pixels of a band whose bits `choose` sets. That's given the first
// place of each block. `state` is for both of them to use.
pub inline fn Bitmap.search<State>(
  self,
  band: Band,
  edit state: State,
  choose: fn(State, Place) -> [u64; block_words],
  visit: fn(edit State, Place),
) {
  end = @row_start(band.bottom)
  var words = [u64(0); batch_words]
  for start in @row_start(band.top)..end by 64 * batch_words {
    word_count = min(batch_words, (end - start) / 64)
    for first in 0..word_count by block_words {
      chosen = choose(state, start + 64 * first)
      for k in 0..block_words { words[first + k] = chosen[k] }
    }

    filled = masks.bitmask_x64(k => words[k] != 0) & (u64.max_value() >> (64 - word_count))
    each_bit(filled, k => each_bit(words[k], lane => visit(edit state, start + 64 * k + lane)))
  }
}

// Lists the pixels that `search` would visit.
pub inline fn Bitmap.places(
  self,
  band: Band,
  choose: fn(Place) -> [u64; block_words],
) -> List<Place> {
  var found = List<Place>()
  @search(band, edit found, (_, start) => choose(start), (edit list, place) => list.push(place))
  found
}

// Visits the positions of a word's set bits, from the lowest.
pub inline fn each_bit(word: u64, visit: fn(Int)) {
  var rest = word
  while rest != 0 {
    visit(masks.first_set_bit(rest))
    rest = masks.clear_first_set_bit(rest)
  }
}
