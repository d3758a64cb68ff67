// Compares the shortcuts at the seams of strips and bands with the plain version. Some slips there
// show in only one of many thousands of cases, which takes a built program to get through.

import parallel
import ../src/edges
import ../src/survey { Survey }
import ../src/tiles { cell_width }
import ./plain { Grid }
import ./samples
import ./seeds
import ./sketches
import ./stages

fn main() {
  parallel.each_index(50_000, seed => check_thinning(seed))
  parallel.each_index(50_000, seed => check_bridging(sketches.any_dotted_lines(seed), seed))
  parallel.each_index(50_000, seed => check_bridging(sketches.any_dashes(seed), seed))
  parallel.each_index(20_000, seed => check_edges(seed))
}

fn check_thinning(seed: Int) {
  sketch = if seed % 2 == 0 { sketches.any_sketch(seed) } else { sketches.any_staircases(seed) }
  expected = plain.thin(sketch)
  var rng = seeds.rng_for(:layout, seed)
  for band_size in [1 + rng.below(8), 96] {
    indent = cell_width - rng.below(sketch.width)
    if stages.thinned(sketch, indent, band_size) != expected {
      panic("thinning differs for seed {seed}, {indent} pixels in, with bands of {band_size}")
    }
  }
}

fn check_bridging(sketch: Grid, seed: Int) {
  expected = plain.bridge(sketch)
  for band_size in [1, 2 + seed % 11] {
    if stages.bridged(sketch, band_size) != expected {
      panic("bridging differs for seed {seed}, with bands of {band_size}")
    }
  }
}

// Thinning and hysteresis together, since a band has to know which strong pixels may yet be
// thinned.
fn check_edges(seed: Int) {
  scene = samples.tiles(70, 24, 1 + seed % 4, 256, seed)
  survey = Survey(scene.picture(), 96)
  expected = Set.of(plain.find(scene.grid()).chains.flat_map(chain => chain.points))
  everywhere = Grid(scene.width, scene.height, (_, _) => 1)
  for band_size in [1, 2 + seed % 11] {
    found = edges.find(scene.picture(), survey, band_size)
    if Set.of(sketches.keep_only(everywhere, found).pixels()) != expected {
      panic("the edges differ for seed {seed}, with bands of {band_size}")
    }
  }
}
