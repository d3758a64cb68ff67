import ../tests/compare
import ../tests/plain { Grid }
import ../tests/sketches { parse }

// Returns the sketch with a 1 for each bridge.
fn bridged(sketch: Grid) -> Grid {
  pixels = List.filled(sketch.values.size, u8(0))
  var edges = sketches.bitmap_of(sketch), found = sketches.crests_of(sketch)
  bridge_gaps(edit edges, edit found, Picture(pixels, sketch.width, sketch.height))

  filled = Grid(sketch.width, sketch.height, (x, y) => max(sketch.at(x, y), 1))
  joined = sketches.keep_only(filled, edges)
  expect compare.pixels(found.map(crest => crest.point)) == joined.pixels()
  joined
}

test "a stem is joined to the bar that it points at" {
  expect bridged(parse(["999", "...", ".9.", ".9."])) == parse(["999", ".1.", ".9.", ".9."])
}

test "a gap of one pixel is bridged once, and a wider one isn't" {
  expect bridged(parse(["99.99..99", "........."])) == parse(["99199..99", "........."])
}

test "a bridge turns aside if going straight on would make an elbow" {
  expect bridged(parse(["9...", ".9..", "...9", "...9"])) == parse(["9...", ".91.", "...9", "...9"])
}

test "bridging matches the plain version" (seed: u32) {
  sketch = plain.thin(sketches.any_sketch(seed))
  expect bridged(sketch) == plain.bridge(sketch)
}
