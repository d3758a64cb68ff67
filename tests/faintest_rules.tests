// The rules in NOTES.md for a caller's faintest step, tried on generated pictures.

import outlines { Contrast }
import random
import ./compare
import ./generators
import ./plain
import ./plain_measures
import ./samples
import ./scenes

// Draws a straight edge at any angle, and 8 pixels on, another that climbs the rest of the way to
// white. Counts the points that are found within 2 pixels of the first.
fn points_along_edge(contrast: Int, faintest: Contrast, seed: Int) -> Int {
  var rng = random.new(seed)
  (angle, shift) = ((360.0 * rng.float()).to_radians(), rng.float())
  (cos, sin) = (angle.cos(), angle.sin())
  scene = scenes.clean_photo(32, 32, (x, y) => {
    first = scenes.coverage(x, y, (u, v) => shift - (u - 15.0) * cos - (v - 15.0) * sin)
    second = scenes.coverage(x, y, (u, v) => shift + 8.0 - (u - 15.0) * cos - (v - 15.0) * sin)
    F64(contrast) * first + F64(255 - contrast) * second
  })

  outlines.find(scene.picture(), faintest: faintest).chains
    .sum(chain => chain.points.count(point => {
      (F64(point.x - 15) * cos + F64(point.y - 15) * sin - shift).abs() < 2.0
    }))
}

// Any line through the middle of the picture crosses at least 30 rows or columns. A slanted edge
// counts as shading, so it needs 8 levels whatever the number.
test "an edge of the number or more is outlined, 8 pixels from another" (
  faintest: Contrast,
  seed: u32,
) {
  contrast = max(8, each(Int(faintest), faintest + seed % (256 - faintest)))
  expect points_along_edge(contrast, faintest, seed) >= 30
}

test "an edge of two thirds of the number is left out" (faintest: Contrast, seed: u32) {
  expect points_along_edge(2 * faintest / 3, faintest, seed) == 0
}

test "a larger number never gives lower thresholds" (seed: u32, other: Contrast) {
  (scene, faintest) = (generators.any_scene(seed), generators.any_contrast(seed))
  lower = outlines.find(scene.picture(), faintest: min(faintest, other)).thresholds
  higher = outlines.find(scene.picture(), faintest: max(faintest, other)).thresholds
  expect lower.weak <= higher.weak and lower.strong <= higher.strong
}

test "with a number, the outlines and measures match the plain version" (
  seed: u32,
  bridge_gaps: Bool,
) {
  (scene, faintest) = (generators.any_scene(seed), generators.any_contrast(seed))
  grid = scene.grid()
  (expected, unbridged) =
    (plain.find(grid, bridge_gaps, faintest), plain.find(grid, false, faintest))
  measured = outlines.measure(scene.picture(), bridge_gaps, faintest)
  expect measured.outlines == outlines.find(scene.picture(), bridge_gaps, faintest)
  expect compare.plain_outlines(measured.outlines) == expected
  expect measured.measures.map(compare.plain_chain_measures)
    == plain_measures.of(grid, expected.chains, unbridged.chains)
}

test "with a number, empty and tiny pictures match the plain version" {
  (scene, faintest) = (samples.tiles(each(0..7), each(0..7), 2, 2, 5), Contrast(each(1, 255)))
  expect compare.plain_outlines(outlines.find(scene.picture(), false, faintest))
    == plain.find(scene.grid(), false, faintest)
}

test "with a number, brightening every pixel equally changes nothing" (seed: u32, lift: u8) {
  (scene, faintest) = (generators.any_scene(seed), generators.any_contrast(seed))
  (dark, bright) = scene.dark_and_bright(lift)
  expect outlines.measure(bright.picture(), true, faintest)
    == outlines.measure(dark.picture(), true, faintest)
}

test "the numbers from 1 to 255 are accepted" {
  expect [-1, 0, 1, 255, 256].filter(number => Contrast.of(number) is not none) == [1, 255]
}
