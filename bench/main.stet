// Times the package on pictures of several kinds, from no edges to nothing but edges.

import outlines
import extra/timing
import ../tests/samples
import ../tests/scenes { Scene }

fn main() {
  for (width, height) in [(640, 480), (4000, 3000)] {
    flat = Scene(width, height, (_, _) => 128)
    cases = [
      ("flat", input(flat)),
      ("noise", input(flat.with_noise(8, 1))),
      ("large discs", input(samples.discs(width, height, 200, 1).with_noise(4, 1))),
      ("small discs", input(samples.discs(width, height, 20, 1).with_noise(4, 1))),
      ("tiles", input(samples.tiles(width, height, 6, 2, 1))),
    ]

    report = timing.run(timing.Options { rounds: 15 }, (edit bench) => {
      for (name, inputs) in cases {
        bench.time(name, inputs, scene => outlines.find(scene.picture()))
      }
    })

    Console.print("{width} by {height}\n{report.text()}")
  }
}

fn input(scene: Scene) -> timing.Inputs<Scene> {
  timing.inputs_with_size([scene], "pixels", each => each.pixels.size)
}
