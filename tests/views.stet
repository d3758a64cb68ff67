// Lays a scene's rows out among other bytes, as a camera or a larger picture would.

import random
import ../src/pictures { Picture }
import ./scenes { Scene }
import ./seeds

pub type View { bytes: List<u8>, start: Int, width: Int, height: Int, stride: Int }

pub fn View.picture(self) -> Picture {
  Picture.with_stride(@bytes[@start..], @width, @height, @stride)
}

// The blur reads past a row's ends wherever there are bytes, and takes another path where there are
// none. So the rows may be less or more than a tile apart, and the last often has no padding.
pub fn any_view(scene: Scene, seed: Int) -> View {
  var rng = seeds.rng_for(:layout, seed)
  (start, stride) = (rng.below(70), scene.width + any_gap(edit rng))
  after = if rng.chance(0.5) { 0 } else { any_gap(edit rng) }
  size = start + (scene.height - 1) * stride + scene.width + after

  // If they were used, random bytes would pass for edges or noise, and the others for shading.
  (is_random, near_miss) = (rng.chance(0.7), scene.pixels[scene.width - 1] ^ 1)
  var bytes = List.filled_by(size, _ => if is_random { u8(rng.below(256)) } else { near_miss })
  for y in 0..scene.height {
    bytes[start + y * stride..][..scene.width].copy_from(scene.pixels.chunk(y, scene.width))
  }

  View { bytes, start, width: scene.width, height: scene.height, stride }
}

fn any_gap(edit rng: random.Rng) -> Int {
  limit = if rng.chance(0.5) { 8 } else { 300 }
  1 + rng.below(limit)
}
