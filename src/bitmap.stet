// A set of pixels, with one bit for each, so that a large picture's set still fits in the cache.

import masks
import ./bands { Band }
import ./neighbors { Neighbors, ThreeBits, Way }
import ./pictures { Point, Side }

// A pixel's position as one number, `y * stride + x`, so that indexes are in reading order.
pub type Index = Int

// It holds a band of a picture's rows. Each row ends with at least one empty bit, and there's an
// empty row above and below, so reading a pixel's neighbors has no special cases.
pub type Bitmap {
  pub bytes: List<u8>,
  pub readonly width: Side,
  pub readonly band: Band,
  // The number of bytes in a row. It's a power of two, so that an index's column is its low bits.
  pub readonly row_size: Int where 8 <= it <= 1 << 28,
  // Where the picture's first row would be in `bytes`.
  pub readonly origin: Int where -(1 << 59) <= it <= 1 << 29,
}

// Vector code takes this many words, of 64 pixels each, at once.
pub const block_words = 8
pub const block_bytes = 8 * block_words

// Returns an empty set for a whole picture.
pub fn Bitmap.new(width: Side, height: Side) -> Bitmap {
  Bitmap.for_band(width, Band { top: 0, bottom: height })
}

// Returns an empty set for one band. An index means the same pixel in all of a picture's sets.
pub fn Bitmap.for_band(width: Side, band: Band) -> Bitmap {
  row_size = max(8, 1 << (width / 8).bit_width())

  // A block may run past the last row, and reads a word beyond each of its ends.
  size = 8 + row_size * (band.bottom - band.top + 2) + block_bytes + 8
  origin = 8 + row_size * (1 - band.top)
  Bitmap { bytes: List.filled(size, u8(0)), width, band, row_size, origin }
}

// Returns an empty set for the same rows.
pub fn Bitmap.blank_copy(self) -> Bitmap {
  claim result.row_size == @row_size and every index: Index { not result.holds(index) }

  Bitmap { ..self, bytes: List.filled(@bytes.size, u8(0)) }
}

// Returns a set that has only a band of this one's rows.
pub fn Bitmap.copy_of(self, band: Band) -> Bitmap {
  var part = Bitmap.for_band(@width, band)
  part.rows(band).copy_from(@rows(band))
  part
}

// Returns the bytes of a band's rows.
pub inline fn Bitmap.rows(self, band: Band) -> edit [u8] {
  @bytes[@origin + band.top * @row_size..@origin + band.bottom * @row_size]
}

pub inline fn Bitmap.stride(self) -> Int { 8 * @row_size }
pub inline fn Bitmap.row_start(self, y: Int) -> Index { y * @stride() }
pub inline fn Bitmap.index_of(self, point: Point) -> Index { @row_start(point.y) + point.x }

pub inline fn Bitmap.point(self, index: Index) -> Point {
  Point { x: i32(index & (@stride() - 1)), y: i32(index >> (@stride() - 1).bit_width()) }
}

// Whether an index is that of a pixel in the band, and not of the empty bits around it.
pub inline fn Bitmap.is_inside(self, index: Index) -> Bool {
  @row_start(@band.top) <= index < @row_start(@band.bottom) and (index & (@stride() - 1)) < @width
}

// Returns the index of a pixel's neighbor.
pub inline fn Bitmap.step(self, from: Index, way: Way) -> Index {
  claim result == neighbor(@stride(), from, way)

  from + @index_of(neighbors.step(Point { x: 0, y: 0 }, way))
}

// Whether two pixels touch, or are the same.
pub inline fn Bitmap.are_close(self, a: Index, b: Index) -> Bool {
  (a - b).abs() <= 1 or ((a - b).abs() - @stride()).abs() <= 1
}

// Whether a pixel is in the set. Unlike `has`, it takes any index at all.
pub spec fn Bitmap.holds(self, index: Int) -> Bool {
  opaque

  claim if result { Int.min_value() <= index <= Int.max_value() }

  at = @origin + (index >> 3)
  0 <= at < @bytes.size and ((@bytes[at] >> (index & 7)) & 1) == 1
}

pub spec fn Bitmap.has_all_of(self, other: Bitmap) -> Bool {
  every index: Index { @holds(index) or not other.holds(index) }
}

// Whether two pixels share a side or a corner, in rows that are `stride` apart.
pub spec fn touch(stride: Int, a: Int, b: Int) -> Bool {
  opaque

  (a - b).abs() == 1 or stride - 1 <= (a - b).abs() <= stride + 1
}

pub proof fn touch_is_mutual(stride: Int, a: Int, b: Int) {
  about touch(stride, a, b)
  claim touch(stride, a, b) == touch(stride, b, a)
}

pub spec fn neighbor(stride: Int, index: Int, way: Int) -> Int {
  opaque

  index + (if way < 3 { -stride } else if way < 6 { 0 } else { stride }) + way % 3 - 1
}

// The eight ways lead to the pixels that touch this one, and to no others.
proof fn ways_reach_all(stride: Int, index: Int) {
  require stride >= 64
  claim every way in 0..9 {
    way == 4 or touch(stride, index, neighbor(stride, index, way))
  }

  claim every other: Index {
    if touch(stride, index, other) {
      any way in 0..9 { way != 4 and other == neighbor(stride, index, way) }
    }
  }
}

// Whether no pixel of the set touches this one.
pub spec fn Bitmap.is_clear_around(self, index: Int) -> Bool {
  every other: Index { not (@holds(other) and touch(@stride(), index, other)) }
}

pub inline fn Bitmap.has(self, index: Index) -> Bool {
  claim result == @holds(index)

  (@bytes.load_le16(@offset(index)) & bit(index)) != 0
}

// Returns those of `indexes` that are in the set.
pub inline fn Bitmap.members_of(self, indexes: [Index]) -> List<Index> {
  claim every index: Index { result.has(index) == (indexes.has(index) and @holds(index)) }

  indexes.filter(index => @has(index))
}

pub inline fn Bitmap.add(edit self, index: Index) {
  claim every other: Index { @holds(other) == (other == index or (old self).holds(other)) }

  at = @offset(index)
  @bytes.store_le16(at, @bytes.load_le16(at) | bit(index))
}

pub inline fn Bitmap.remove(edit self, index: Index) {
  claim every other: Index {
    @holds(other) == (other != index and (old self).holds(other))
  }

  at = @offset(index)
  @bytes.store_le16(at, @bytes.load_le16(at) & ~bit(index))
}

pub inline fn Bitmap.add_all(edit self, indexes: [Index]) {
  claim every other: Index {
    @holds(other) == (indexes.has(other) or (old self).holds(other))
  }

  for index in indexes { @add(index) }
}

pub inline fn Bitmap.remove_all(edit self, indexes: [Index]) {
  claim every other: Index {
    @holds(other) == (not indexes.has(other) and (old self).holds(other))
  }

  for index in indexes { @remove(index) }
}

// Adds a word's pixels to each row of a band, from column `left` on. They have to fit in the 8
// bytes that start with that column's.
pub inline fn Bitmap.add_column(edit self, left: Int, band: Band, pixels_in: fn(Int) -> u64) {
  (row_size, shift) = (@row_size, left & 7)
  edit bytes = @bytes[..]
  var at = @origin + band.top * row_size + left / 8
  for y in band.top..band.bottom {
    bytes.store_le64(at, bytes.load_le64(at) | (pixels_in(y) << shift))
    at += row_size
  }
}

// Whether some pixels were moved from the set to the end of the list, and nothing else changed.
pub spec fn are_moved(before: Bitmap, after: Bitmap, listed: [Index], found: [Index]) -> Bool {
  listed.is_prefix_of(found) and every index: Index {
    (before.holds(index) or not after.holds(index))
      and found.has(index)
        == (listed.has(index) or (before.holds(index) and not after.holds(index)))
  }
}

// Whether each of `found`, from number `first` on, touches an earlier one.
pub spec fn spreads(stride: Int, found: [Index], first: Int) -> Bool {
  every i, index in found {
    i < first or any j in 0..i { touch(stride, found[j], index) }
  }
}

// Removes the pixels that connect to those in `found`, and adds them to it.
pub inline fn Bitmap.remove_connected(edit self, edit found: List<Index>) {
  claim are_moved(old self, self, old found, found)
  claim spreads(@stride(), found, old found.size)
  claim every index in found { @is_clear_around(index) }

  var done = 0
  while done < found.size {
    // Nothing that's left touches a pixel that has had its turn.
    invariant 0 <= done <= found.size and every i in 0..done { @is_clear_around(found[i]) }

    @remove_neighbors(found[done], edit found)
    done += 1
  }
}

// Removes the pixels that touch this one, and adds them to `found`.
pub inline fn Bitmap.remove_neighbors(edit self, index: Index, edit found: List<Index>) {
  claim are_moved(old self, self, old found, found)
  claim every i in old found.size..found.size { touch(@stride(), index, found[i]) }
  claim @is_clear_around(index)

  proof ways_reach_all(@stride(), index)
  var rest: Neighbors = @around(index)
  while rest != 0 {
    invariant every way in 0..9 {
      other = neighbor(@stride(), index, way)
      if neighbors.includes(rest, way) {
        way != 4 and (old self).holds(other)
      } else {
        way == 4 or not @holds(other)
      }
    }

    next = @step(index, neighbors.take_first(edit rest))
    @remove(next)
    found.push(next)
  }
}

// What `around` returns, for any index at all.
pub spec fn Bitmap.neighborhood(self, index: Int) -> Neighbors {
  opaque

  claim every way in 0..9 {
    neighbors.includes(result, way) == (way != 4 and @holds(neighbor(@stride(), index, way)))
  }

  @bit_for(index, 0)
    | @bit_for(index, 1)
    | @bit_for(index, 2)
    | @bit_for(index, 3)
    | @bit_for(index, 5)
    | @bit_for(index, 6)
    | @bit_for(index, 7)
    | @bit_for(index, 8)
}

spec fn Bitmap.bit_for(self, index: Int, way: Way) -> Neighbors {
  if @holds(neighbor(@stride(), index, way)) { 1 << way } else { 0 }
}

// Returns those of a pixel's neighbors that are in the set.
pub inline fn Bitmap.around(self, index: Index) -> Neighbors {
  claim every way in 0..9 {
    neighbors.includes(result, way) == (way != 4 and @holds(neighbor(@stride(), index, way)))
  }

  claim (result == 0) == @is_clear_around(index) by { ways_reach_all(@stride(), index) }
  claim result == @neighborhood(index) by {
    neighbors.same_ways_are_equal(result, @neighborhood(index))
  }

  at = @offset(index)
  shift = (index - 1) & 7
  above = @three_at(at - @row_size, shift)
  beside = @three_at(at, shift)
  below = @three_at(at + @row_size, shift)
  neighbors.of_rows(above, beside, below)
}

// Returns three pixels of a row, from bit `shift` of the byte at `at`.
inline fn Bitmap.three_at(self, at: Int, shift: ThreeBits) -> ThreeBits {
  spec first = 8 * (at - @origin) + shift

  claim neighbors.includes(result, 0) == @holds(first)
  claim neighbors.includes(result, 1) == @holds(first + 1)
  claim neighbors.includes(result, 2) == @holds(first + 2)

  (Int(@bytes.load_le16(at)) >> shift) & 0b111
}

// Returns where the 16 bits start that hold a pixel and its left and right neighbors. Every access
// takes just those 16, so that the processor can pass a recent store straight to a load.
inline fn Bitmap.offset(self, index: Index) -> Int { ((index - 1) >> 3) + @origin }

inline fn bit(index: Index) -> u16 { u16(2) << ((index - 1) & 7) }

// A word of pixels. Each other field has, in the same bits, those pixels' neighbors on one side.
pub data Window {
  here: u64,
  north_west: u64,
  north: u64,
  north_east: u64,
  west: u64,
  east: u64,
  south_west: u64,
  south: u64,
  south_east: u64,
}

// The neighbors of the pixel in bit `k`.
pub spec fn Window.around(self, k: Int) -> Neighbors {
  (if has_bit(@north_west, k) { neighbors.north_west } else { 0 })
    | (if has_bit(@north, k) { neighbors.north } else { 0 })
    | (if has_bit(@north_east, k) { neighbors.north_east } else { 0 })
    | (if has_bit(@west, k) { neighbors.west } else { 0 })
    | (if has_bit(@east, k) { neighbors.east } else { 0 })
    | (if has_bit(@south_west, k) { neighbors.south_west } else { 0 })
    | (if has_bit(@south, k) { neighbors.south } else { 0 })
    | (if has_bit(@south_east, k) { neighbors.south_east } else { 0 })
}

// Returns what `f` makes of each word's window, for the block that starts at a word's first index.
pub inline fn Bitmap.map_block(
  self,
  start: Index,
  f: fn(Int, Window) -> u64,
) -> [u64; block_words] {
  at = (start >> 3) + @origin - 8
  above = @bytes[at - @row_size..][..block_bytes + 16]
  row = @bytes[at..][..block_bytes + 16]
  below = @bytes[at + @row_size..][..block_bytes + 16]

  var words = [u64(0); block_words]
  for k in 0..block_words {
    (north_west, north, north_east) = word_and_sides(above, k)
    (west, here, east) = word_and_sides(row, k)
    (south_west, south, south_east) = word_and_sides(below, k)
    words[k] = f(k, Window {
      here,
      north_west,
      north,
      north_east,
      west,
      east,
      south_west,
      south,
      south_east,
    })
  }

  words
}

inline fn word_and_sides(row: [u8], k: Int) -> (u64, u64, u64) {
  (before, word, after) =
    (row.load_le64(8 * k), row.load_le64(8 * k + 8), row.load_le64(8 * k + 16))
  ((word <<% 1) | (before >> 63), word, (word >> 1) | (after <<% 63))
}

// Returns the block that starts at a word's first index.
pub inline fn Bitmap.block(self, start: Index) -> [u64; block_words] {
  bytes = @bytes[(start >> 3) + @origin..][..block_bytes]
  var words = [u64(0); block_words]
  for k in 0..block_words { words[k] = bytes.load_le64(8 * k) }
  words
}

// A search tests this many words before it visits what it found, so that it seldom branches.
const batch_words = 64

// Visits, in reading order, the pixels of a band whose bits `choose` sets. That's given the first
// index of each block. `state` is for both of them to use.
pub inline fn Bitmap.search<State>(
  self,
  band: Band,
  edit state: State,
  choose: fn(State, Index) -> [u64; block_words],
  visit: fn(edit State, Index),
) {
  end = @row_start(band.bottom)
  var words = [u64(0); batch_words]
  for start in @row_start(band.top)..end by 64 * batch_words {
    word_count = min(batch_words, (end - start) / 64)
    for first in 0..word_count by block_words {
      chosen = choose(state, start + 64 * first)
      for k in 0..block_words { words[first + k] = chosen[k] }
    }

    filled = masks.bitmask_x64(k => words[k] != 0) & (u64.max_value() >> (64 - word_count))
    each_bit(filled, k => each_bit(words[k], lane => visit(edit state, start + 64 * k + lane)))
  }
}

// Lists the pixels that `search` would visit.
pub inline fn Bitmap.indexes(
  self,
  band: Band,
  choose: fn(Index) -> [u64; block_words],
) -> List<Index> {
  var found = List<Index>()
  @search(band, edit found, (_, start) => choose(start), (edit list, index) => list.push(index))
  found
}

// Visits the positions of a word's set bits, from the lowest.
pub inline fn each_bit(word: u64, visit: fn(Int)) {
  var rest = word
  while rest != 0 {
    visit(masks.first_set_bit(rest))
    rest = masks.clear_first_set_bit(rest)
  }
}
