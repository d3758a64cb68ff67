import ../tests/plain { Grid }
import ../tests/sketches { parse }
import ../tests/stages

const strong = 5

fn trimmed(sketch: Grid) -> Grid { stages.trimmed(sketch, strong, each(1, 3, 100)) }

test "a hair of one or two pixels is trimmed, and a longer branch isn't" {
  expect trimmed(parse([
    "...........9...", ".......9...9...", "...9...9...9...", "999999999999999",
  ])) == parse(["...........9...", "...........9...", "...........9...", "999999999999999"])
}

test "a junction that would be left as an elbow goes with its hairs" {
  expect trimmed(parse([".9...", "99999", ".9...", ".9...", ".9..."]))
    == parse([".....", "..999", ".9...", ".9...", ".9..."])
}

test "a hair that curls back is trimmed" {
  expect trimmed(parse(["..9.", ".9.9", "9.9.", "9..9", "9..9", "9..9"]))
    == parse(["....", ".9..", "9.9.", "9..9", "9..9", "9..9"])
}

test "a branch that stops just short of another outline isn't a hair" {
  sketch = parse(["9999999", ".......", "...9...", "...9...", "9999999"])
  expect trimmed(sketch) == sketch
}

test "a hair stays if it's all that holds a weak outline, and so does a forked end" {
  sketch = parse(each(["...9...", "1111111"], ["9......", ".999999", "9......"]))
  expect trimmed(sketch) == sketch
}

test "trimming matches the plain version" (seed: u32) {
  sketch = plain.thin(sketches.any_sketch(seed))
  expect trimmed(sketch) == plain.trim(sketch, strong)
}

test "trimming leaves each outline in one piece, with a strong pixel and no stray elbow" (
  seed: u32,
) {
  sketch = plain.keep_connected(plain.thin(sketches.any_sketch(seed)), strong)
  after = trimmed(sketch)
  expect plain.keep_connected(after, strong) == after
  for pixel in after.pixels() {
    expect not plain.is_elbow(after, pixel.0, pixel.1) or plain.links(after, pixel).size >= 3
    piece = plain.connected_to(sketch, [pixel]).pixels().filter(((x, y)) => after.has(x, y))
    expect plain.connected_to(after, [pixel]).pixels() == piece
  }
}
