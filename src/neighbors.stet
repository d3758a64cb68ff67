// The shapes that a pixel's eight neighbors can make.

import ./pictures { Point }

// The way from a pixel to one of its neighbors, numbered in reading order:
//
//     0 1 2
//     3 . 5
//     6 7 8
pub type Way = Int where 0 <= it <= 8

// A set of neighbors, with a bit for each way.
pub type Neighbors = Int where 0 <= it < 512

pub const north_west = 1 << 0
pub const north = 1 << 1
pub const north_east = 1 << 2
pub const west = 1 << 3
pub const east = 1 << 5
pub const south_west = 1 << 6
pub const south = 1 << 7
pub const south_east = 1 << 8

// Going clockwise: a side, the diagonal after it, and the next side.
const quarters = [
  (north, north_east, east),
  (east, south_east, south),
  (south, south_west, west),
  (west, north_west, north),
]

const column_steps: [i32; 9] = [-1, 0, 1, -1, 0, 1, -1, 0, 1]
const row_steps: [i32; 9] = [-1, -1, -1, 0, 0, 0, 1, 1, 1]

pub inline fn step(from: Point, way: Way) -> Point {
  Point { x: from.x + column_steps[way], y: from.y + row_steps[way] }
}

pub fn opposite(way: Way) -> Way { 8 - way }

pub spec fn includes(set: Neighbors, way: Int) -> Bool { 0 <= way < 9 and ((set >> way) & 1) == 1 }

pub type ThreeBits = Int where 0 <= it < 8

// Returns the neighbors of the middle pixel in three rows of three.
pub inline fn of_rows(above: ThreeBits, beside: ThreeBits, below: ThreeBits) -> Neighbors {
  claim every way in 0..9 {
    row = if way < 3 { above } else if way < 6 { beside } else { below }
    includes(result, way) == (way != 4 and includes(row, way % 3))
  }

  above | ((beside & 0b101) << 3) | (below << 6)
}

pub proof fn same_ways_are_equal(a: Neighbors, b: Neighbors) {
  claim if every way in 0..9 { includes(a, way) == includes(b, way) } { a == b }
}

// Removes the first way in reading order from a set that has some, and returns it.
pub inline fn take_first(edit set: Neighbors) -> Way {
  claim includes(old set, result)
  claim every way in 0..9 {
    includes(set, way) == (includes(old set, way) and way != result)
  }

  first = Way(u32(set).trailing_zeros())
  set &= set - 1
  first
}

// Visits the ways in a set, in reading order.
pub inline fn each_way(set: Neighbors, visit: fn(Way)) {
  var rest: Neighbors = set
  while rest != 0 { visit(take_first(edit rest)) }
}

// Whether a pixel has neighbors on two adjoining sides. Those touch each other too, so the outline
// is more than one pixel wide there.
pub fn is_elbow(around: Neighbors) -> Bool {
  claim result
    == ((includes(around, 1) or includes(around, 7))
      and (includes(around, 3) or includes(around, 5)))

  ((around & (north | south)) != 0) & ((around & (west | east)) != 0)
}

// Whether a pixel is an elbow that can go without splitting its outline, or opening or making a
// hole.
pub fn is_redundant(around: Neighbors) -> Bool {
  // Its neighbors hold together without it, and the background already reaches one of its sides.
  claim result == (is_elbow(around) and is_one_piece(around) and (around & sides) != sides)

  // An elbow that has to stay is a junction.
  claim if is_elbow(around) and not result { is_junction(links(around)) }

  redundant[around]
}

const sides = north | west | east | south

// Whether the first of a set of neighbors reaches the rest, without the pixel in their middle. The
// longest path around takes five steps.
spec fn is_one_piece(around: Neighbors) -> Bool {
  set = around & 0b111_101_111
  first = set & ~(set - 1)
  grown(grown(grown(grown(grown(first, set), set), set), set), set) == set
}

// Those of `set` that are in `piece` or touch it.
spec fn grown(piece: Neighbors, set: Neighbors) -> Neighbors {
  wider = piece | ((piece & 0b011_011_011) << 1) | ((piece & 0b110_110_110) >> 1)
  (wider | (wider << 3) | (wider >> 3)) & set
}

const redundant = List.filled_by(512, around => is_elbow(around) and crossing_number(around) == 1)

// Counts how often a walk around the pixel passes from the background to the outline (Hilditch).
fn crossing_number(around: Neighbors) -> Int {
  quarters.count(
    ((side, diagonal, next)) => (around & side) == 0 and (around & (diagonal | next)) != 0
  )
}

// Returns the neighbors that a pixel is linked to. A diagonal one is left out if the outline gets
// there by way of a side, since linking all three would make a tiny false loop.
pub fn links(around: Neighbors) -> Neighbors {
  claim result == links_of(around)

  linked[around]
}

pub spec fn links_of(around: Neighbors) -> Neighbors {
  shortcuts = (if (around & (north | west)) != 0 { north_west } else { 0 })
    | (if (around & (north | east)) != 0 { north_east } else { 0 })
    | (if (around & (south | west)) != 0 { south_west } else { 0 })
    | (if (around & (south | east)) != 0 { south_east } else { 0 })
  around & ~shortcuts
}

// Whether a pixel is one where chains stop: a lone pixel, a free end or a junction.
pub fn is_node(linked_to: Neighbors) -> Bool { linked_to.count_ones() != 2 }

pub fn is_junction(linked_to: Neighbors) -> Bool { linked_to.count_ones() >= 3 }

const linked = List.filled_by(512, around => u16(without_shortcuts(around)))

fn without_shortcuts(around: Neighbors) -> Neighbors {
  var kept = around
  for (side, diagonal, next) in quarters {
    if (around & (side | next)) != 0 { kept &= ~diagonal }
  }

  kept
}
