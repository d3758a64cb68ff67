// Prints the outlines and measures of pictures that have many bands, so that a script can compare
// runs on different numbers of cores.

import outlines
import parallel
import ./frames { Subject }
import ./generators
import ./samples
import ./scenes { Scene }

fn main() {
  for seed in 0..40 { Console.print(described(generators.any_large_scene(seed))) }
  for subject in Subject.all {
    Console.print(described(frames.frame(subject, 1280, 960, 1)))
  }

  Console.print(described(samples.tiles(1, 100_003, 7, 2, 1)))
  for seed in 0..20 {
    Console.print(
      described(generators.any_empty_frame(seed, 1 + seed % 4).with_disc(90, 70, 30, 40))
    )
    Console.print(
      described(
        generators.any_texture_over(generators.any_large_scene(seed), 40, seed, (x, _) => x < 20)
      )
    )
  }

  // A caller may have a parallel loop of its own.
  for line in parallel.filled_by(20, i => described(generators.any_large_scene(100 + i))) {
    Console.print(line)
  }
}

fn described(scene: Scene) -> Text {
  measured = outlines.measure(scene.picture(), bridge_gaps: true)
  faint = [outlines.Contrast(1), 30].map(step => outlines.measure(scene.picture(), true, step))
  bridged = outlines.find(scene.picture(), bridge_gaps: true)
  "{outlines.find(scene.picture())} {bridged} {measured} {faint}"
}
