// Tools for drawing pictures in the tests. samples.stet has particular ones, and generators.stet
// has random ones.

import random
import ../src/pictures { Picture }
import ./plain { Grid }

// A picture that owns its pixels.
pub data Scene { width: Int, height: Int, pixels: List<u8> }

// Draws a scene, and clips its brightness to the range of a byte.
pub fn Scene.new(width: Int, height: Int, brightness: fn(Int, Int) -> Int) -> Scene {
  pixels = List.filled_by(width * height, i => u8(brightness(i % width, i / width).clamp(0, 255)))
  Scene { width, height, pixels }
}

pub fn Scene.at(self, x: Int, y: Int) -> Int { @pixels[y * @width + x] }
pub fn Scene.picture(self) -> Picture { Picture(@pixels, @width, @height) }
pub fn Scene.grid(self) -> Grid { Grid(@width, @height, (x, y) => @at(x, y)) }

pub fn distance(x: Int, y: Int, cx: Int, cy: Int) -> F64 { F64(x - cx).hypot(F64(y - cy)) }

// Adds Gaussian noise whose standard deviation is `sigma` gray levels.
pub fn Scene.with_noise(self, sigma: Int, seed: Int) -> Scene {
  var rng = random.new(seed)
  Scene(
    @width,
    @height,
    (x, y) => @at(x, y) + (rng.normal() * F64(sigma)).round().to_int_clamped(-255, 255),
  )
}

// Rounds each pixel's light to a level, with no noise.
pub fn clean_photo(width: Int, height: Int, light: fn(Int, Int) -> F64) -> Scene {
  Scene(width, height, (x, y) => light(x, y).round().to_int_clamped(0, 255))
}

// What a camera makes of some light. The noise is added before the level is rounded and clipped, so
// light that's far outside the range of a byte comes out perfectly flat.
pub fn photo(width: Int, height: Int, sigma: Int, seed: Int, light: fn(Int, Int) -> F64) -> Scene {
  uneven_photo(width, height, seed, (x, y) => (light(x, y), F64(sigma)))
}

// The same, given each pixel's light and the deviation of its noise.
pub fn uneven_photo(width: Int, height: Int, seed: Int, at: fn(Int, Int) -> (F64, F64)) -> Scene {
  var rng = random.new(seed)
  Scene(width, height, (x, y) => {
    (light, sigma) = at(x, y)
    (light + rng.normal() * sigma).round().to_int_clamped(0, 255)
  })
}

// Returns the share of a pixel that a shape covers, by 16 by 16 samples. `outside` gives a spot's
// distance outside the shape, or anything between that and 0.
pub fn coverage(x: Int, y: Int, outside: fn(F64, F64) -> F64) -> F64 {
  center = outside(F64(x), F64(y))
  if center.abs() > 0.75 {
    return if center < 0.0 { 1.0 } else { 0.0 }
  }

  var count = 0
  for j in 0..16 {
    for i in 0..16 {
      count += Int(outside(F64(x) + (F64(i) - 7.5) / 16.0, F64(y) + (F64(j) - 7.5) / 16.0) < 0.0)
    }
  }

  F64(count) / 256.0
}

// Draws a shape in a square picture, with each pixel's level set by how much of it is covered.
pub fn drawn(
  side: Int,
  ground: Int,
  shade: Int,
  outside: fn(F64, F64) -> F64,
  sigma: Int = 0,
  seed: Int = 0,
) -> Scene {
  photo(
    side,
    side,
    sigma,
    seed,
    (x, y) => F64(ground) + F64(shade - ground) * coverage(x, y, outside),
  )
}

// Draws a polygon in a picture that's 100 by 100.
pub fn polygon(ground: Int, shade: Int, corners: [(F64, F64)]) -> Scene {
  drawn(100, ground, shade, (x, y) => {
    var nearest = F64.infinity(), is_inside = false, from = corners[corners.size - 1]
    for to in corners {
      (across, down, u, v) = (to.0 - from.0, to.1 - from.1, x - from.0, y - from.1)
      along = ((u * across + v * down) / (across * across + down * down)).clamp(0.0, 1.0)
      nearest = min(nearest, (u - along * across).powi(2) + (v - along * down).powi(2))
      if (from.1 > y) != (to.1 > y) and u < across * v / down { is_inside = not is_inside }
      from = to
    }

    if is_inside { -nearest.sqrt() } else { nearest.sqrt() }
  })
}

// Adds whole-number noise that's drawn evenly from `-limit` to `limit`.
pub fn Scene.with_even_noise(self, limit: Int, seed: Int) -> Scene {
  var rng = random.new(seed)
  Scene(@width, @height, (x, y) => @at(x, y) + rng.below(2 * limit + 1) - limit)
}

// Multiplies every level, as digital gain does.
pub fn Scene.times(self, gain: Int) -> Scene { Scene(@width, @height, (x, y) => gain * @at(x, y)) }

// Returns a copy that's dimmed enough to be brightened by `lift` without clipping, and another that
// has then been brightened.
pub fn Scene.dark_and_bright(self, lift: u8) -> (Scene, Scene) {
  dark = Scene(@width, @height, (x, y) => @at(x, y) * (255 - lift) / 255)
  (dark, Scene(@width, @height, (x, y) => dark.at(x, y) + lift))
}

// Adds `contrast` to the pixels within `radius` of a center.
pub fn Scene.with_disc(self, cx: Int, cy: Int, radius: Int, contrast: Int) -> Scene {
  Scene(@width, @height, (x, y) => {
    @at(x, y) + (if (x - cx).pow(2) + (y - cy).pow(2) <= radius * radius { contrast } else { 0 })
  })
}

// Darkens a scene as little as will leave only gentle shading, in which no two pixels that share a
// side differ by more than one gray level. Any gentle picture can come of this.
pub fn Scene.made_gentle(self) -> Scene {
  var grid = @grid()
  for y in 0..@height {
    for x in 0..@width {
      grid.set(x, y, min(grid.at(x, y), min(grid.at(x - 1, y), grid.at(x, y - 1)) + 1))
    }
  }

  for y in reverse 0..@height {
    for x in reverse 0..@width {
      grid.set(x, y, min(grid.at(x, y), min(grid.at(x + 1, y), grid.at(x, y + 1)) + 1))
    }
  }

  Scene(@width, @height, (x, y) => grid.at(x, y))
}
