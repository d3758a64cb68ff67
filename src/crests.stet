// The third pass keeps the crest of each change. The three passes go down the picture together,
// so their rows stay in the cache, and nothing as large as the picture is stored.

import masks
import ./gradient { GradientRow, Strength, block_size }
import ./pictures { Picture, Point }
import ./smoothing { Smoother }
import ./tiles { Level }

// A pixel that's stronger than its two neighbors in one of its gradient's directions. The textbook
// rule tries only the nearest direction, but that leaves a gap at every clean, upright T.
pub data Crest { point: Point, strength: Strength }

// Returns the crests whose strength is at least `floor`, in reading order. It also shows each
// row's number and strengths to `observe`.
pub fn find(picture: Picture, floor: u16, observe: fn(Int, [Strength])) -> List<Crest> {
  var found = List<Crest>()
  if picture.is_empty() { return found }

  // Each pass keeps its last three rows, with row y at y % 3.
  (width, height) = (picture.width, picture.height)
  var smoother = Smoother(width)
  var levels = List.filled(3, List.filled(width + 2, Level(0)))
  var gradients = List.filled(3, GradientRow(width))

  // A pass needs the row below, so it runs one row behind the pass that feeds it.
  for lead in 0..height + 2 {
    if lead < height { smoother.smooth_row(picture, lead, edit levels[lead % 3]) }

    if 0 <= lead - 1 < height {
      (above, row, below) = slots_around(lead - 1, height)
      gradients[row].measure(levels[above], levels[row], levels[below])
      narrow_border(edit gradients[row].directions[..width], lead - 1, height)
      observe(lead - 1, gradients[row].strengths[1..width + 1])
    }

    if 0 <= lead - 2 {
      (above, row, below) = slots_around(lead - 2, height)
      add_row(
        gradients[above],
        gradients[row],
        gradients[below],
        width,
        i32(lead - 2),
        floor,
        edit found,
      )
    }
  }

  found
}

// Returns where rows y - 1, y and y + 1 are kept. A border row stands in for the one beyond it.
fn slots_around(y: Int, height: Int) -> (Int, Int, Int) {
  (max(y - 1, 0) % 3, y % 3, min(y + 1, height - 1) % 3)
}

// Leaves a slanted pixel on the picture's border with only its diagonal. The repeated pixels beyond
// it skew the strengths there, so trying its axis too would fork an edge as it leaves the picture.
fn narrow_border(edit directions: [u16], y: Int, height: Int) {
  step = if y == 0 or y == height - 1 { 1 } else { max(directions.size - 1, 1) }
  for x in 0..directions.size by step {
    diagonal = directions[x] & (gradient.falling_diagonal | gradient.rising_diagonal)
    if diagonal != 0 { directions[x] = diagonal }
  }
}

simd fn add_row(
  above: GradientRow,
  row: GradientRow,
  below: GradientRow,
  width: pictures.Side,
  y: i32,
  floor: u16,
  edit found: List<Crest>,
) {
  for start in 0..width by block_size {
    end = start + block_size
    strengths = row.strengths[start..end + 2]
    var mask = crest_mask(
      above.strengths[start..end + 2],
      strengths,
      below.strengths[start..end + 2],
      row.directions[start..end],
      floor,
    )
    if end > width { mask &= u64.max_value() >> (end - width) }

    while mask != 0 {
      lane = masks.first_set_bit(mask)
      found.push(Crest { point: Point { x: i32(start + lane), y }, strength: strengths[lane + 1] })
      mask = masks.clear_first_set_bit(mask)
    }
  }
}

// Returns a bit for each crest in a block. The strengths have an extra pixel at both ends.
inline fn crest_mask(
  above: [Strength],
  row: [Strength],
  below: [Strength],
  directions: [u16],
  floor: u16,
) -> u64 {
  require directions.size == block_size, row.size == block_size + 2
  require above.size == row.size, below.size == row.size

  masks.bitmask_x64(k => {
    set = directions[k]
    horizontal = crest_height(set & gradient.horizontal, row[k], row[k + 2])
    vertical = crest_height(set & gradient.vertical, above[k + 1], below[k + 1])
    falling = crest_height(set & gradient.falling_diagonal, above[k], below[k + 2])
    rising = crest_height(set & gradient.rising_diagonal, above[k + 2], below[k])
    row[k + 1] >= max(floor, min(min(horizontal, vertical), min(falling, rising)))
  })
}

// Returns the least strength that makes a crest between two neighbors, which is out of reach if
// `direction` is 0. A clean step has two equal pixels at its top, and only the first is a crest.
inline fn crest_height(direction: u16, before: Strength, after: Strength) -> u16 {
  height = max(u16(before) + 1, after)
  if direction == 0 { u16.max_value() } else { height }
}
