// Bold texture over two fifths of a picture or less, beside a bold part.

import outlines
import ./scenes { Scene }

// Whether a closed chain is all within two pixels of a disc's rim.
fn has_loop_around(scene: Scene, cx: Int, cy: Int, radius: Int) -> Bool {
  outlines.find(scene.picture(), bridge_gaps: each(false, true)).chains.any(chain => {
    chain.is_closed
      and chain.points.all(
        point => (F64(point.x - cx).hypot(F64(point.y - cy)) - F64(radius)).abs() <= 2.0
      )
  })
}

fn dither(x: Int, y: Int) -> Int { (x + y) % 2 * 255 }

test "a strip of dither doesn't hide a black disc, wherever it starts" {
  first = each(0..64)
  ground = Scene(320, 240, (x, y) => if first <= x < first + 124 { dither(x, y) } else { 255 })
  expect has_loop_around(ground.with_disc(240, 120, 40, -255), 240, 120, 40)
}

test "nor do several narrow strips hide a gray one" {
  ground = Scene(640, 480, (x, y) => if x < 448 and 16 <= x % 64 < 32 { dither(x, y) } else { 255 })
  expect has_loop_around(ground.with_disc(540, 240, 60, -128), 540, 240, 60)
}
