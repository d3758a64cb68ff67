import ../tests/plain { Grid }
import ../tests/sketches { parse }
import ../tests/stages

fn bridged(sketch: Grid) -> Grid { stages.bridged(sketch, each(1, 3, 100)) }

test "a stem is joined to the bar that it points at" {
  expect bridged(parse(["999", "...", ".9.", ".9."])) == parse(["999", ".1.", ".9.", ".9."])
}

test "a gap of one or two pixels between free ends is bridged once, and a wider one isn't" {
  expect bridged(parse(["99.99..99...99", ".............."]))
    == parse(["991991199...99", ".............."])
}

test "a gap of two pixels isn't bridged to the side of an outline" {
  stem = parse(["9999999", ".......", ".......", "...9...", "...9..."])
  expect bridged(stem) == stem
}

test "two free ends are joined to each other, sooner than one to the other's side" {
  expect bridged(parse(["999...", "...9..", "......", "99999."]))
    == parse(["999...", "...91.", ".....1", "99999."])
}

test "a bridge turns aside if going straight on would make an elbow" {
  expect bridged(parse(["9...", ".9..", "...9", "...9"])) == parse(["9...", ".91.", "...9", "...9"])
}

test "bridging matches the plain version" (seed: u32) {
  sketch = each(plain.thin(sketches.any_sketch(seed)), sketches.any_dashes(seed))
  expect bridged(sketch) == plain.bridge(sketch)
}

// Each lone pixel becomes a free end only once the one above it has been bridged to.
test "a run of bridges is followed through bands that couldn't guess it" {
  dotted = Grid(1, 41, (_, y) => if y % 2 == 1 or y == 0 { 9 } else { 0 })
  expect bridged(dotted).pixels().size == 40
  expect bridged(dotted) == plain.bridge(dotted)
}
