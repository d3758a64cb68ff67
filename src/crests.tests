import ./tiles { Tile, cell_width, tile_width }
import ../tests/generators
import ../tests/plain { Grid }
import ../tests/scenes { Scene }

fn fill_strip(edit finder: Finder, edit strip: Strip, scene: Scene, weak: Int) {
  var tile = Tile(strips.max_rows + 2)
  band = Band { top: strip.top - 1, bottom: strip.top + strip.row_count + 1 }
  tile.smooth(scene.picture(), strip.left.round_down(tile_width), band)
  levels = tile.levels()[strip.left % tile_width..]
  finder.fill(edit strip, levels, scene.picture(), Thresholds { weak, strong: weak + 1 })
}

// Returns every pixel's strength, and that of each crest that's at least `weak`.
fn measured(scene: Scene, weak: Int) -> (Grid, Grid) {
  var strengths = Grid(scene.width, scene.height, (_, _) => 0), crests = copy strengths
  var finder = Finder(), strip = Strip {}
  for band in bands.of_size(each(5, 96), scene.height) {
    for left in 0..scene.width by cell_width {
      strip.move_to(left, band, scene.height)
      fill_strip(edit finder, edit strip, scene, weak)

      for y in band.top..band.bottom {
        for x in left..min(left + cell_width, scene.width) {
          strengths.set(
            x,
            y,
            strip.strengths[(y - strip.top) * strip_pitch + first_own_bit + x - left],
          )
        }
      }

      strip.each_own(
        i => strip.crests.row(i),
        (i, bit) => {
          point = strip.point(i, bit)
          crests.set(point.x, point.y, strengths.at(point.x, point.y))
        },
      )
    }
  }

  (strengths, crests)
}

// Names the directions of a plane that rises by `dx` with each column and by `dy` with each row.
fn directions(dx: Int, dy: Int) -> Text {
  levels = List.filled_by(3 * pitch, i => Level(2000 + dx * (i % pitch) + dy * (i / pitch)))
  var finder = Finder(), strip = Strip { row_count: 1 }, marks = ""
  finder.measure(edit strip, levels)
  if finder.horizontal.row(0) != 0 { marks.add("-") }
  if finder.vertical.row(0) != 0 { marks.add("|") }
  if finder.slanted.row(0) != 0 {
    marks.add(if finder.rising.row(0) != 0 { "/" } else { `\` })
  }

  marks
}

test "a plane has the directions of its slope" {
  expect directions(0, 0) == "-|"
  expect directions(-10, 0) == "-"
  expect directions(0, 10) == "|"
  expect directions(10, 5) == "-"
  expect directions(10, 6) == `-\`
  expect directions(-10, -10) == `-|\`
  expect directions(10, -10) == "-|/"
  expect directions(-5, 10) == "|"
}

test "a clean step has one crest in each row, on the pixel before it" {
  last = each(57, 63)
  step = Scene(70, 3, (x, _) => if x <= last { 10 } else { 110 })
  expect measured(step, 1).1 == Grid(70, 3, (x, _) => if x == last { 4000 } else { 0 })
}

test "a crest is kept at the weak threshold, and not below it" {
  step = Scene(1, 12, (_, y) => if y < 6 { 110 } else { 10 })
  expect measured(step, 4000).1.pixels().size == 1
  expect measured(step, 4001).1.pixels().is_empty()
}

test "strengths and crests match the plain version" (seed: u32) {
  scene = generators.any_scene(seed)
  smoothed = plain.smooth(scene.grid())
  expected = plain.measure(smoothed)
  expect measured(scene, 1) == (expected, plain.keep_crests(smoothed, expected))
}

// Thinning reads all of these bits. The strips share their planes, which aren't cleared between
// them.
test "a strip has the crests two pixels around its own, and none from an earlier strip" (
  seed: u32,
) {
  scene = generators.any_scene(seed)
  smoothed = plain.smooth(scene.grid())
  expected = plain.keep_crests(smoothed, plain.measure(smoothed))
  var finder = Finder(), strip = Strip {}
  for band in bands.of_size(7, scene.height) {
    for left in 0..scene.width by cell_width {
      strip.move_to(left, band, scene.height)
      fill_strip(edit finder, edit strip, scene, 1)
      expect strip.crests.row(0) == 0 and strip.crests.row(strip.row_count - 1) == 0
      for y in max(band.top - 2, 0)..min(band.bottom + 2, scene.height) {
        for x in left - 2..left + cell_width + 2 {
          bit = (strip.crests.row(y - strip.top) >> (first_own_bit + x - left)) & 1
          expect (bit == 1) == expected.has(x, y)
        }
      }
    }
  }
}
