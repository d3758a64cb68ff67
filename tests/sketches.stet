// Crests made by hand or at random, to give the later stages shapes that pictures seldom do.

import random
import ../src/bands { Band }
import ../src/bitmap { Bitmap }
import ../src/pictures { Point }
import ./plain { Grid }
import ./seeds

// Reads rows in which a digit is a crest's strength, and a dot is no crest.
pub fn parse(rows: [Str]) -> Grid {
  Grid(rows[0].size, rows.size, (x, y) => if rows[y][x] == '.' { 0 } else { Int(rows[y][x] - '0') })
}

// A tangle of any density, with strengths from 1 to 9.
pub fn any_sketch(seed: Int) -> Grid {
  var rng = random.new(seed)
  (width, height, density) = (1 + rng.below(20), 1 + rng.below(14), rng.float())
  Grid(width, height, (_, _) => if rng.chance(density) { 1 + rng.below(9) } else { 0 })
}

// A few wandering lines that step only to a side, as a slanted crest does.
pub fn any_staircases(seed: Int) -> Grid {
  var rng = random.new(seed), sketch = Grid(24, 20, (_, _) => 0)
  levels = 1 + rng.below(9)
  for _ in 0..=rng.below(4) {
    var x = rng.below(24), y = rng.below(20), heading = [2 * rng.below(2) - 1, 2 * rng.below(2) - 1]
    for step in 0..40 {
      if 0 <= x < 24 and 0 <= y < 20 { sketch.set(x, y, 1 + rng.below(levels)) }
      if rng.chance(0.1) { heading[rng.below(2)] *= -1 }
      if (step % 2 == 0) != rng.chance(0.15) { x += heading[0] } else { y += heading[1] }
    }
  }

  sketch
}

// Dotted lines that wander down a narrow sketch. Each bridge frees the next dot, so a band can't
// guess the bridges above it.
pub fn any_dotted_lines(seed: Int) -> Grid {
  var rng = random.new(seed), sketch = Grid(7, 40, (_, _) => 0)
  for _ in 0..=rng.below(2) {
    var x = rng.below(7), y = rng.below(12)
    sketch.set(x, y, 9)
    for row in y + 1..40 by 2 {
      sketch.set(x, row, 9)
      if rng.chance(0.3) { x = (x + rng.below(3) - 1).clamp(0, 6) }
    }
  }

  for _ in 0..rng.below(30) { sketch.set(rng.below(7), 20 + rng.below(20), 9) }
  plain.thin(sketch)
}

// Short dashes at any angle, whose ends compete for the same gaps.
pub fn any_dashes(seed: Int) -> Grid {
  var rng = random.new(seed), sketch = Grid(8, 40, (_, _) => 0)
  for _ in 0..10 + rng.below(20) {
    (x, y, across, down) = (1 + rng.below(6), rng.below(39), rng.below(3) - 1, rng.below(2))
    sketch.set(x, y, 9)
    sketch.set(x + across, y + down, 9)
  }

  plain.thin(sketch)
}

// Bands of any size, from single rows to the whole picture.
pub fn any_bands(height: Int, seed: Int) -> List<Band> {
  var rng = seeds.rng_for(:layout, seed)
  bands.of_size(1 + rng.below(1 + rng.below(2 * height + 1)), height)
}

pub fn bitmap_of(sketch: Grid) -> Bitmap {
  var edges = Bitmap(sketch.width, sketch.height)
  for (x, y) in sketch.pixels() { edges.add(edges.row_start(y) + x) }
  edges
}

// Returns the sketch with only the crests that are in `edges`.
pub fn keep_only(sketch: Grid, edges: Bitmap) -> Grid {
  Grid(sketch.width, sketch.height, (x, y) => {
    if edges.has(edges.index_of(Point { x: i32(x), y: i32(y) })) { sketch.at(x, y) } else { 0 }
  })
}
