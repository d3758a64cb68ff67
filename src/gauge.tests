import random
import ../tests/compare
import ../tests/plain
import ../tests/plain_measures
import ../tests/samples

test peak {
  [0, 5, 10, 5, 0]   => 0
  [1, 5, 10, 10, 5]  => 128
  [5, 10, 10, 5, 1]  => -128
  [0, 0, 10, 20, 10] => 256
  [0, 1, 2, 3, 4]    => 256
  [4, 3, 2, 1, 0]    => -256
  [7, 7, 7, 7, 7]    => 0
}

// Chains seldom pass through a pixel that's flat, or far from any crest.
test "any pixel at all is measured as in the plain version" (seed: u32, width: u8, height: u8) {
  scene = samples.tiles(1 + width % 12, 1 + height % 12, 1 + seed % 8, 2 + seed % 5, seed)
  smoothed = plain.smooth(scene.grid())
  strengths = plain.measure(smoothed)
  var gauge = Gauge(scene.picture())
  for y in 0..scene.height {
    for x in 0..scene.width {
      expect compare.plain_point_measures(gauge.measure(Point { x: i32(x), y: i32(y) }, false))
        == plain_measures.point(smoothed, strengths, (x, y), false)
    }
  }
}

test "a pixel's measures don't depend on where the tile was before" (seed: u32) {
  scene = samples.tiles(150, 40, 3, 256, seed)
  var gauge = Gauge(scene.picture()), rng = random.new(seed)
  for _ in 0..200 {
    point = Point { x: i32(rng.below(150)), y: i32(rng.below(40)) }
    var fresh = Gauge(scene.picture())
    expect gauge.measure(point, false) == fresh.measure(point, false)
  }
}
