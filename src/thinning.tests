import ../tests/plain { Grid }
import ../tests/sketches { parse }
import ../tests/stages { strip_of }
import ./tiles

// Thins a sketch with and without seams across and down it.
fn thinned(sketch: Grid) -> Grid {
  (indent, band_size) = each((0, 96), (tiles.cell_width - sketch.width / 2, 5))
  stages.thinned(sketch, indent, band_size)
}

fn count_pieces(sketch: Grid) -> Int {
  var rest = copy sketch, count = 0
  while rest.pixels().first() is some(seed) {
    for (x, y) in plain.connected_to(rest, [seed]).pixels() { rest.set(x, y, 0) }
    count += 1
  }

  count
}

// The number of pieces less the number of holes, by Gray's count of 2 by 2 patterns.
fn euler_number(sketch: Grid) -> Int {
  quarters = Grid(sketch.width + 1, sketch.height + 1, (x, y) => {
    square = [
      sketch.has(x - 1, y - 1),
      sketch.has(x, y - 1),
      sketch.has(x - 1, y),
      sketch.has(x, y),
    ]
    match square.count(is_set => is_set) {
      1 => 1
      2 if square[0] == square[3] => -2
      3 => -1
      else => 0
    }
  })

  quarters.values.sum() / 4
}

test "a staircase keeps its stronger diagonal, and both its ends" {
  expect thinned(parse(["91..", ".91.", "..91"])) == parse(["9...", ".9..", "..91"])
  expect thinned(parse(["19..", ".19.", "..19"])) == parse(["19..", "..9.", "...9"])
}

test "a crossing keeps a 2 by 2 block if each of its pixels holds an arm" {
  crossing = parse(["1..1", ".11.", ".11.", "1..1"])
  expect thinned(crossing) == crossing
}

test "thinning keeps every piece whole and every loop closed" (seed: u32) {
  sketch = sketches.any_sketch(seed)
  expect count_pieces(thinned(sketch)) == count_pieces(sketch)
  expect euler_number(thinned(sketch)) == euler_number(sketch)
}

test "thinning matches the plain version for every set of neighbors" {
  around = each(0..512)
  sketch =
    Grid(3, 3, (x, y) => if (x, y) == (1, 1) { 1 } else { 2 * ((around >> (3 * y + x)) & 1) })
  expect thinned(sketch) == plain.thin(sketch)
}

test "thinning matches the plain version" (seed: u32) {
  sketch = sketches.any_sketch(seed)
  expect thinned(sketch) == plain.thin(sketch)
}

test "staircases are thinned as in the plain version, with many ties or few" (seed: u32) {
  sketch = sketches.any_staircases(seed)
  expect thinned(sketch) == plain.thin(sketch)
}

test "a lone staircase needs nothing but its strip" {
  sketch = parse(["91..", ".91.", "..99"])
  var strip = strip_of(sketch, 0, 0, Band { top: 0, bottom: 3 }), elbows = List<Elbow>()
  var thinner = Thinner()
  thinner.thin_strip(edit strip)
  list_elbows(strip, Bitmap(4, 3), edit elbows)
  expect elbows.is_empty()
}
