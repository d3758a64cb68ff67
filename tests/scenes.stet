// Draws pictures for the tests.

import random
import ../src/pictures { Picture }
import ./plain { Grid }

// A picture that owns its pixels.
pub data Scene { width: Int, height: Int, pixels: List<u8> }

// Draws a scene, and clips its brightness to the range of a byte.
pub fn Scene.new(width: Int, height: Int, brightness: fn(Int, Int) -> Int) -> Scene {
  pixels = List.filled_by(width * height, i => u8(brightness(i % width, i / width).clamp(0, 255)))
  Scene { width, height, pixels }
}

pub fn Scene.at(self, x: Int, y: Int) -> Int { @pixels[y * @width + x] }
pub fn Scene.picture(self) -> Picture { Picture(@pixels, @width, @height) }
pub fn Scene.grid(self) -> Grid { Grid(@width, @height, (x, y) => @at(x, y)) }

// Adds Gaussian noise whose standard deviation is `sigma` gray levels.
pub fn Scene.with_noise(self, sigma: Int, seed: Int) -> Scene {
  var rng = random.new(seed)
  Scene(
    @width,
    @height,
    (x, y) => @at(x, y) + (rng.normal() * F64(sigma)).round().to_int_clamped(-255, 255),
  )
}

// Adds whole-number noise that's drawn evenly from `-limit` to `limit`.
pub fn Scene.with_even_noise(self, limit: Int, seed: Int) -> Scene {
  var rng = random.new(seed)
  Scene(@width, @height, (x, y) => @at(x, y) + rng.below(2 * limit + 1) - limit)
}

// Adds `contrast` to the pixels within `radius` of a center.
pub fn Scene.with_disc(self, cx: Int, cy: Int, radius: Int, contrast: Int) -> Scene {
  Scene(@width, @height, (x, y) => {
    @at(x, y) + (if (x - cx).pow(2) + (y - cy).pow(2) <= radius * radius { contrast } else { 0 })
  })
}

// An empty table that's lit brightest in the middle. A larger `spread` makes the light more even.
pub fn lit_table(width: Int, height: Int, spread: Int) -> Scene {
  Scene(width, height, (x, y) => 220 - ((x - width / 2).pow(2) + (y - height / 2).pow(2)) / spread)
}

// Discs of random shades that overlap, with radii of up to `max_radius`.
pub fn discs(width: Int, height: Int, max_radius: Int, seed: Int) -> Scene {
  var rng = random.new(seed), scene = Scene(width, height, (_, _) => 128)
  for _ in 0..=width * height / (2 * max_radius * max_radius) {
    (cx, cy) = (rng.below(width), rng.below(height))
    radius = 1 + rng.below(max_radius)
    shade = u8(rng.below(256))
    for y in max(cy - radius, 0)..min(cy + radius, height) {
      for x in max(cx - radius, 0)..min(cx + radius, width) {
        if (x - cx).pow(2) + (y - cy).pow(2) < radius * radius {
          scene.pixels[y * width + x] = shade
        }
      }
    }
  }

  scene
}

// Square tiles, each in one of `shade_count` shades from black to white. They're full of ties.
pub fn tiles(width: Int, height: Int, side: Int, shade_count: Int, seed: Int) -> Scene {
  var rng = random.new(seed)
  shades = Grid(width.ceil_div(side), height.ceil_div(side), (_, _) => rng.below(shade_count))
  Scene(width, height, (x, y) => 255 * shades.at(x / side, y / side) / (shade_count - 1))
}

// A scene of any kind. Its width is often tiny, or close to a whole number of vectors.
pub fn any_scene(seed: Int) -> Scene {
  var rng = random.new(seed)
  width = if rng.chance(0.5) {
    1 + rng.below(80)
  } else {
    max(1, 32 * rng.below(4) + rng.below(5) - 2)
  }

  height = 1 + rng.below(28)
  match rng.below(5) {
    0 => discs(width, height, 9, seed)
    1 => discs(width, height, 12, seed).with_noise(1 + rng.below(12), seed)
    2 => tiles(width, height, 1 + rng.below(8), 2, seed)
    3 => tiles(width, height, 1 + rng.below(8), 3 + rng.below(6), seed)
    else => tiles(width, height, 1 + rng.below(4), 256, seed)
  }
}
