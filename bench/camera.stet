// Outlines a run of camera frames one after another, with and without bridging, as a caller would.
// It prints what it found, so that two builds can be compared, and logs each frame's median time.

import outlines { Outlines }
import ../tests/frames { Subject }
import ../tests/scenes

const sizes = [(640, 480), (1280, 960), (1920, 1080), (4000, 3000)]

fn main() {
  rounds = Env.args().first()?.to_int() else 100
  var run = List<(Subject, scenes.Scene)>()
  for (width, height) in sizes {
    for subject in Subject.all { run.push((subject, frames.frame(subject, width, height, 1))) }
  }

  var times = List.filled(2 * run.size, List<Duration>())
  for round in 0..rounds {
    for i, (subject, scene) in run {
      for bridge_gaps in [false, true] {
        start = Clock.monotonic()
        found = outlines.find(scene.picture(), bridge_gaps)
        if round == 0 {
          Console.print("{scene.width} {subject.name}: {summary(found)}")
        }

        _ = take found
        times[2 * i + Int(bridge_gaps)].push(Clock.monotonic() - start)
      }
    }
  }

  medians = times.map(each => each.sorted()[each.size / 2].micros())
  for i, (subject, scene) in run {
    (unbridged, bridged) = (medians[2 * i], medians[2 * i + 1])
    Log.line(
      "{scene.width} by {scene.height}, {subject}: {unbridged} us, or {bridged} with bridging"
    )
  }

  Log.line("a round takes {medians.sum()} us")
}

fn summary(found: Outlines) -> Text {
  var count = 0, hash: u32 = 0
  for chain in found.chains {
    count += chain.points.size
    for point in chain.points { hash = (hash *% 31 +% u32(point.x)) *% 31 +% u32(point.y) }
  }

  "{found.chains.size} chains of {count} points, {found.junctions.size} junctions, hash {hash}"
}
