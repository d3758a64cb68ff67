// The shapes that a pixel's eight neighbors can make.

import ./pictures { Point }

// The way from a pixel to one of its neighbors, numbered in reading order:
//
//     0 1 2
//     3 . 5
//     6 7 8
pub type Direction = Int where 0 <= it <= 8

// A set of neighbors, with a bit for each direction.
pub type Neighbors = Int where 0 <= it < 512

pub const north_west = 1 << 0
pub const north = 1 << 1
pub const north_east = 1 << 2
pub const west = 1 << 3
pub const east = 1 << 5
pub const south_west = 1 << 6
pub const south = 1 << 7
pub const south_east = 1 << 8

// Going clockwise: a side, the diagonal after it, and the next side.
const quarters = [
  (north, north_east, east),
  (east, south_east, south),
  (south, south_west, west),
  (west, north_west, north),
]

const column_steps: [i32; 9] = [-1, 0, 1, -1, 0, 1, -1, 0, 1]
const row_steps: [i32; 9] = [-1, -1, -1, 0, 0, 0, 1, 1, 1]

pub inline fn step(from: Point, direction: Direction) -> Point {
  Point { x: from.x + column_steps[direction], y: from.y + row_steps[direction] }
}

pub fn opposite(direction: Direction) -> Direction { 8 - direction }

pub spec fn includes(set: Neighbors, way: Int) -> Bool { 0 <= way < 9 and ((set >> way) & 1) == 1 }

// Removes the first direction in reading order from a set that has some, and returns it.
pub inline fn take_first(edit set: Neighbors) -> Direction {
  claim includes(old set, result)
  claim every way in 0..9 {
    includes(set, way) == (includes(old set, way) and way != result)
  }

  first = Direction(u32(set).trailing_zeros())
  set &= set - 1
  first
}

// Visits the directions in a set, in reading order.
pub inline fn each_direction(set: Neighbors, visit: fn(Direction)) {
  var rest: Neighbors = set
  while rest != 0 { visit(take_first(edit rest)) }
}

// Whether a pixel has neighbors on two adjoining sides. Those touch each other too, so the outline
// is more than one pixel wide there.
pub fn is_elbow(around: Neighbors) -> Bool {
  ((around & (north | south)) != 0) & ((around & (west | east)) != 0)
}

// Whether a pixel is an elbow that can go without splitting its outline, or opening or making a
// hole.
pub fn is_redundant(around: Neighbors) -> Bool { redundant[around] }

const redundant = List.filled_by(512, around => is_elbow(around) and crossing_number(around) == 1)

// Counts how often a walk around the pixel passes from the background to the outline (Hilditch).
fn crossing_number(around: Neighbors) -> Int {
  quarters.count(
    ((side, diagonal, next)) => (around & side) == 0 and (around & (diagonal | next)) != 0
  )
}

// Returns the neighbors that a pixel is linked to. A diagonal one is left out if the outline gets
// there by way of a side, since linking all three would make a tiny false loop.
pub fn links(around: Neighbors) -> Neighbors { linked[around] }

// Whether a pixel is one where chains stop: a lone pixel, a free end or a junction.
pub fn is_node(linked_to: Neighbors) -> Bool { linked_to.count_ones() != 2 }

pub fn is_junction(linked_to: Neighbors) -> Bool { linked_to.count_ones() >= 3 }

const linked = List.filled_by(512, around => u16(without_shortcuts(around)))

fn without_shortcuts(around: Neighbors) -> Neighbors {
  var kept = around
  for (side, diagonal, next) in quarters {
    if (around & (side | next)) != 0 { kept &= ~diagonal }
  }

  kept
}
