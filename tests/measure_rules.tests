// The rules for measures in NOTES.md, tried on generated pictures.

import outlines { Point, PointMeasures }
import ./compare
import ./generators
import ./plain
import ./plain_measures
import ./samples
import ./scenes { Scene }
import ./views

test "measuring never changes the outlines" (seed: u32, bridge_gaps: Bool) {
  scene = generators.any_scene(seed)
  measured = outlines.measure(scene.picture(), bridge_gaps)
  expect measured.outlines == outlines.find(scene.picture(), bridge_gaps)
  expect measured.measures.map(chain => chain.points.size)
    == measured.outlines.chains.map(chain => chain.points.size)
  expect measured.measures.map(chain => chain.inside is not none)
    == measured.outlines.chains.map(chain => chain.is_closed)
}

test "a pixel has the same measures everywhere, and a place that's near it in the picture" (
  seed: u32,
  bridge_gaps: Bool,
) {
  scene = generators.any_scene(seed)
  measured = outlines.measure(scene.picture(), bridge_gaps)
  var seen = Map<Point, PointMeasures>()
  for i, chain in measured.outlines.chains {
    for k, point in chain.points {
      own = measured.measures[i].points[k]
      expect seen.get_or_insert(point, own) == own
      expect (own.place.x - 256 * point.x).abs() <= 256
        and (own.place.y - 256 * point.y).abs() <= 256
      expect 0 <= own.place.x <= 256 * (scene.width - 1)
      expect 0 <= own.place.y <= 256 * (scene.height - 1)
      expect (own.direction.across == 0 and own.direction.down == 0) == (own.strength == 0)
    }
  }
}

test "brightening every pixel equally changes no measure" (seed: u32, lift: u8, bridge_gaps: Bool) {
  scene = generators.any_scene(seed)
  (dark, bright) = scene.dark_and_bright(lift)
  expect outlines.measure(bright.picture(), bridge_gaps)
    == outlines.measure(dark.picture(), bridge_gaps)
}

fn check_against_plain(scene: Scene, bridge_gaps: Bool) {
  grid = scene.grid()
  expect outlines.measure(scene.picture(), bridge_gaps).measures.map(compare.plain_chain_measures)
    == plain_measures.of(grid, plain.find(grid, bridge_gaps).chains, plain.find(grid).chains)
}

test "the measures match the plain version" (seed: u32, bridge_gaps: Bool) {
  check_against_plain(generators.any_scene(seed), bridge_gaps)
}

test "the measures of empty and tiny pictures match the plain version" {
  check_against_plain(samples.tiles(each(0..7), each(0..7), 2, 2, 5), each(false, true))
}

test "a part of a larger picture has the measures of a copy of it" (seed: u32, bridge_gaps: Bool) {
  scene = generators.any_scene(seed)
  view = views.any_view(scene, seed)
  expect outlines.measure(view.picture(), bridge_gaps)
    == outlines.measure(scene.picture(), bridge_gaps)
}
