import ../tests/plain { Grid }
import ../tests/sketches { parse }

// Only a 9 is strong.
fn kept(sketch: Grid) -> Grid {
  var edges = sketches.bitmap_of(sketch)
  parts = bands.of_size(each(1, 3, 100), sketch.height)
  weak = parts.map(band => {
    sketch.pixels()
      .filter(((x, y)) => band.top <= y < band.bottom and sketch.at(x, y) < 9)
      .map(((x, y)) => edges.row_start(y) + x)
  })

  drop_unconnected(edit edges, parts, weak)
  sketches.keep_only(sketch, edges)
}

test "weak pixels are kept through other weak ones, in any direction" {
  winding = parse([".11..1", "1..1.1", ".1..19"])
  expect kept(winding) == winding
}

test "weak pixels beyond a gap are dropped" { expect kept(parse(["911.88"])) == parse(["911..."]) }

test "the end of a row doesn't touch the start of the next" {
  expect kept(parse([".......9", "8......."])) == parse([".......9", "........"])
}

test "hysteresis matches the plain version" (seed: u32) {
  sketch = sketches.any_sketch(seed)
  expect kept(sketch) == plain.keep_connected(sketch, 9)
}
