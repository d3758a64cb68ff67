// Times finding a camera frame's outlines, with and without their measures.

import outlines
import ../tests/frames { Subject }

fn main() {
  for (width, height) in [(640, 480), (4000, 3000)] {
    for subject in Subject.all {
      scene = frames.frame(subject, width, height, 1)
      picture = scene.picture()
      count = outlines.find(picture).chains.sum(chain => chain.points.size)
      found = median_micros(() => { _ = outlines.find(picture) })
      measured = median_micros(() => { _ = outlines.measure(picture) })
      Console.print(
        "{width} by {height}, {subject}, {count} points: {found} us, or {measured} with measures"
      )
    }
  }
}

fn median_micros(work: fn()) -> Int {
  times = List.filled_by(31, _ => {
    start = Clock.monotonic()
    work()
    Clock.monotonic() - start
  })

  times.sorted()[times.size / 2].micros()
}
