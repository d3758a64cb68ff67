// Compares the package with the plain version on large pictures. The other tests run vector code
// one lane at a time and on one core, so it takes this built program to try the processor's real
// instructions, and threads.

import outlines { Contrast }
import parallel
import ./compare
import ./frames { Subject }
import ./generators
import ./parts
import ./plain
import ./plain_measures
import ./samples
import ./scenes { Scene, distance }
import ./views

fn main() {
  if Env.args() is [option] and option == "--faintest" { return check_with_numbers() }

  for seed in 0..2000 { check("scene {seed}", generators.any_scene(seed)) }
  for seed in 0..100 {
    check("large scene {seed}", generators.any_large_scene(seed))
  }

  // A caller may have a parallel loop of its own.
  parallel.each_index(40, i => check("large scene {100 + i}", generators.any_large_scene(100 + i)))

  // Sharp corners, uneven or coarse noise, and texture.
  parallel.each_index(200, seed => {
    check("part {seed}", parts.any_part(parts.Shape.all[seed % 5], seed).scene)
    check(
      "empty frame {seed}",
      generators.any_empty_frame(seed, 1 + seed % 4).with_disc(90, 70, 30, 40),
    )
    check(
      "texture {seed}",
      generators.any_texture_over(generators.any_scene(seed), seed % 100, seed, (_, _) => false),
    )
  })

  // Every way in which the last tile, cell, word or band can be cut short, with edges right up to
  // it.
  parallel.each_index(530, i => {
    for other in [1, 2, 3, 17] {
      check("{i + 1} by {other}", samples.tiles(i + 1, other, 3, 3, i))
      check("{other} by {i + 1}", samples.tiles(other, i + 1, 3, 3, i))
    }
  })

  // The strongest gradients, and the most noise, that a picture can have.
  for side in 1..=6 {
    check("checks of {side}", Scene(130, 100, (x, y) => (x / side + y / side) % 2 * 255))
    check("slanted bars of {side}", Scene(130, 100, (x, y) => (x + y) / side % 2 * 255))
  }

  check("12 megapixels", samples.discs(4001, 3000, 60, 1).with_noise(4, 1))
  for subject in Subject.all { check(subject.name, frames.frame(subject, 1280, 960, 1)) }
  check("uneven light", generators.any_shading(1500, 1000, 1).with_disc(700, 500, 90, 30))
  spotlight = scenes.photo(2001, 1500, 6, 1, (x, y) => 100.0 - 0.2 * distance(x, y, 900, 700))
  check("a spotlight", spotlight.with_disc(900, 700, 90, 30))
  textured = generators.any_texture_over(samples.discs(1280, 960, 90, 1), 40, 1, (x, _) => x < 100)
  check("a large texture", textured)
  check("slanted checks", samples.pattern(700, 500, 40, 5.0, true, 160).with_noise(2, 1))
  check("dense tiles", samples.tiles(700, 500, 4, 3, 1))
  check("a wide strip", samples.tiles(100_003, 3, 7, 2, 1))
  check("a tall strip", samples.tiles(1, 100_003, 7, 2, 1))

  // One short strong stretch holds a very long weak edge.
  fading = Scene(20, 70_000, (x, y) => {
    if x < 6 { 0 } else if x < 14 { 120 } else { 146 + 2 * max(y - 69_960, 0) }
  })

  check("a long weak edge", fading)
  found = outlines.find(fading.picture())
  if found.thresholds.strong <= 26 * 40 { panic("the long edge should be weak") }
  if found.chains.map(chain => chain.points.size) != [70_000, 70_000] {
    panic("the long weak edge was cut")
  }
}

fn check_with_numbers() {
  parallel.each_index(2100, seed => {
    scene = if seed < 100 { generators.any_large_scene(seed) } else { generators.any_scene(seed) }
    check("scene {seed}", scene, generators.any_contrast(seed))
  })

  check("12 megapixels", samples.discs(4001, 3000, 60, 1).with_noise(4, 1), 10)
  check("dense print", frames.frame(:dense_print, 1280, 960, 1), 40)
}

fn check(name: Str, scene: Scene, faintest: Contrast? = none) {
  view = views.any_view(scene, scene.pixels.sum(pixel => Int(pixel)))
  unbridged = plain.find(scene.grid(), false, faintest)
  for bridge_gaps in [false, true] {
    expected = if bridge_gaps {
      plain.find(scene.grid(), bridge_gaps, faintest)
    } else {
      copy unbridged
    }

    found = outlines.find(scene.picture(), bridge_gaps, faintest)
    if compare.plain_outlines(found) != expected {
      panic("{name} differs from the plain version, with bridge_gaps = {bridge_gaps}")
    }

    if outlines.find(view.picture(), bridge_gaps, faintest) != found {
      panic("{name} differs when its rows are padded, with bridge_gaps = {bridge_gaps}")
    }

    measured = outlines.measure(scene.picture(), bridge_gaps, faintest)
    if measured.outlines != found
        or outlines.measure(view.picture(), bridge_gaps, faintest) != measured {
      panic("{name} changes when it's measured, with bridge_gaps = {bridge_gaps}")
    }

    if measured.measures.map(compare.plain_chain_measures)
        != plain_measures.of(scene.grid(), expected.chains, unbridged.chains) {
      panic("{name} has other measures than the plain version's, with bridge_gaps = {bridge_gaps}")
    }
  }
}
