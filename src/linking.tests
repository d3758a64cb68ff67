import ../tests/compare
import ../tests/plain
import ../tests/sketches

// Writes each chain as its points' x and y digits. A * marks a junction at that end.
fn described(rows: [Str]) -> Text {
  sketch = sketches.parse(rows)
  (chains, _) = link(sketches.bitmap_of(sketch), bands.of_size(each(1, 9), sketch.height))
  lines = chains.map(chain => {
    var line = chain.points.map(point => "{point.x}{point.y}").join(" ")
    if chain.starts_at_junction { line.insert(0, "*") }
    if chain.ends_at_junction { line.add("*") }
    if chain.is_closed { line.add(" closed") }
    line
  })

  lines.join(", ")
}

test "a lone pixel is a chain of one point" { expect described([".1"]) == "10" }

test "an arch runs from one end to the other" {
  expect described([".11.", "1..1"]) == "01 10 20 31"
}

test "a loop runs clockwise from its top, and back to it" {
  expect described([".1.", "1.1", ".1."]) == "10 21 12 01 10 closed"
  expect described([".11.", "1..1", ".11."]) == "10 20 31 22 12 01 10 closed"
}

test "three chains share a fork's junction" {
  expect described(["1.1", ".1.", ".1.", ".1."]) == "00 11*, 20 11*, *11 12 13"
}

test "a loop with a tail is closed at its junction" {
  expect described([".1...", "1.111", ".1..."]) == "*21 10 01 12 21* closed, *21 31 41"
}

test "junctions that touch are linked once" {
  expect described(["1..1", ".11.", "1..1"]) == "00 11*, 30 21*, *11 21*, *11 02, *21 32"
}

test "a cross has no loops between its arms" {
  expect described([".1.", "111", ".1."]) == "10 11*, 01 11*, *11 21, *11 12"
}

test "linking matches the plain version" (seed: u32) {
  sketch = sketches.any_sketch(seed)
  (chains, junctions) = link(sketches.bitmap_of(sketch), sketches.any_bands(sketch.height, seed))
  expect chains.map(compare.plain_chain) == plain.chains(sketch)
  expect compare.pixels(junctions) == plain.junctions(sketch)
}

test "a chain may be any length, however much room a walk starts with" {
  (width, is_open) = (each(120..136) * each(1, 2, 4), each(false, true))
  outline = plain.Grid(width, 3, (x, y) => {
    is_end = x == 0 or x == width - 1
    Int(is_end == (y == 1) and not (is_open and x == 0))
  })

  (chains, _) = link(sketches.bitmap_of(outline), bands.of_size(2, 3))
  expect chains.map(compare.plain_chain) == plain.chains(outline)
}
