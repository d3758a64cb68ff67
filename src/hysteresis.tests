import ../tests/plain { Grid }
import ../tests/sketches { parse }

// Only a 9 is strong.
fn kept(sketch: Grid) -> Grid {
  var edges = sketches.bitmap_of(sketch)
  var doubtful = List<Index>()
  for band in bands.of_size(each(1, 4, 100), sketch.height) {
    weak = sketch.pixels()
      .filter(((x, y)) => band.top <= y < band.bottom and sketch.at(x, y) < 9)
      .map(((x, y)) => edges.row_start(y) + x)
    var part = edges.copy_of(band)
    doubtful.append(drop_in_band(edit part, band, weak, []))
    edges.rows(band).copy_from(part.rows(band))
  }

  drop_unconnected(edit edges, doubtful)
  sketches.keep_only(sketch, edges)
}

test "weak pixels are kept through other weak ones, in any direction" {
  winding = parse([".11..1", "1..1.1", ".1..19"])
  expect kept(winding) == winding
}

test "weak pixels beyond a gap are dropped" { expect kept(parse(["911.88"])) == parse(["911..."]) }

test "the end of a row doesn't touch the start of the next" {
  expect kept(parse([".......9", "8......."])) == parse([".......9", "........"])
}

test "hysteresis matches the plain version" (seed: u32) {
  sketch = sketches.any_sketch(seed)
  expect kept(sketch) == plain.keep_connected(sketch, 9)
}

test "weak pixels stay in doubt while thinning could still remove their only strong one" {
  sketch = parse(["....", ".11.", ".9..", "....", ".19.", "....", ".11.", "...."])
  var edges = sketches.bitmap_of(sketch)
  weak = [(1, 1), (2, 1), (1, 4), (1, 6), (2, 6)].map(((x, y)) => edges.row_start(y) + x)
  elbow = edges.row_start(2) + 1
  expect drop_in_band(edit edges, Band { top: 0, bottom: 8 }, weak, [elbow]) == weak[..2]
  expect sketches.keep_only(sketch, edges)
    == parse(["....", ".11.", ".9..", "....", ".19.", "....", "....", "...."])
}
