import ../tests/compare
import ./linking { Chain }
import ../tests/plain_measures
import ../tests/scenes
import ./measures { ChainMeasures }

test peak {
  [0, 5, 10, 5, 0]   => 0
  [1, 5, 10, 10, 5]  => 128
  [5, 10, 10, 5, 1]  => -128
  [0, 0, 10, 20, 10] => 256
  [0, 1, 2, 3, 4]    => 256
  [4, 3, 2, 1, 0]    => -256
  [7, 7, 7, 7, 7]    => 0
}

// Chains seldom pass through a pixel that's flat, or far from any crest.
test "any pixel at all is measured as in the plain version" (seed: u32, width: u8, height: u8) {
  scene = scenes.tiles(1 + width % 12, 1 + height % 12, 1 + seed % 8, 2 + seed % 5, seed)
  points = List.filled_by(scene.pixels.size, i => {
    Point { x: i32(i % scene.width), y: i32(i / scene.width) }
  })

  var gauge = Gauge(scene.picture())
  found = ChainMeasures { points: points.map(point => gauge.measure(point, false)) }
  chains = [compare.plain_chain(Chain { points })]
  expect [compare.plain_chain_measures(found)] == plain_measures.of(scene.grid(), chains, chains)
}
