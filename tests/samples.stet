// Particular pictures that several tests use.

import random
import ./plain { Grid }
import ./scenes { Scene, distance }

// Two discs on a ground of 30, whose contrasts are 200 and 40.
pub fn bold_and_faint_discs() -> Scene {
  scenes.clean_photo(200, 100, (x, y) => {
    (cx, contrast) = if x < 100 { (50.0, 200.0) } else { (150.0, 40.0) }
    30.0 + contrast * scenes.coverage(x, y, (u, v) => (u - cx).hypot(v - 50.0) - 30.0)
  })
}

// An empty table that's lit brightest in the middle. A larger `spread` makes the light more even.
pub fn lit_table(width: Int, height: Int, spread: Int) -> Scene {
  Scene(width, height, (x, y) => 220 - ((x - width / 2).pow(2) + (y - height / 2).pow(2)) / spread)
}

// Discs of random shades that overlap, with radii of up to `max_radius`.
pub fn discs(width: Int, height: Int, max_radius: Int, seed: Int) -> Scene {
  var rng = random.new(seed), scene = Scene(width, height, (_, _) => 128)
  for _ in 0..=width * height / (2 * max_radius * max_radius) {
    (cx, cy) = (rng.below(width), rng.below(height))
    radius = 1 + rng.below(max_radius)
    shade = u8(rng.below(256))
    for y in max(cy - radius, 0)..min(cy + radius, height) {
      for x in max(cx - radius, 0)..min(cx + radius, width) {
        if (x - cx).pow(2) + (y - cy).pow(2) < radius * radius {
          scene.pixels[y * width + x] = shade
        }
      }
    }
  }

  scene
}

// Square tiles, each in one of `shade_count` shades from black to white. They're full of ties.
pub fn tiles(width: Int, height: Int, side: Int, shade_count: Int, seed: Int) -> Scene {
  var rng = random.new(seed)
  shades = Grid(width.ceil_div(side), height.ceil_div(side), (_, _) => rng.below(shade_count))
  Scene(width, height, (x, y) => 255 * shades.at(x / side, y / side) / (shade_count - 1))
}

// Bars or checks that are `side` pixels across, in two shades that are `contrast` apart.
pub fn pattern(
  width: Int,
  height: Int,
  degrees: Int,
  side: F64,
  is_checked: Bool,
  contrast: Int,
) -> Scene {
  angle = F64(degrees).to_radians()
  (cos, sin) = (angle.cos() / side, angle.sin() / side)
  Scene(width, height, (x, y) => {
    along = (F64(x) * cos + F64(y) * sin + 1000.3).to_int() else panic("it's a small number")
    across = (F64(y) * cos - F64(x) * sin + 1000.3).to_int() else panic("it's a small number")
    (255 - contrast) / 2 + (along + Int(is_checked) * across) % 2 * contrast
  })
}

// A frame of 640 by 480 whose noise grows with the light. Its disc is in a dark corner.
pub fn lamp_frame(has_disc: Bool) -> Scene {
  scenes.uneven_photo(640, 480, 1, (x, y) => {
    is_part = has_disc and distance(x, y, 80, 80) <= 40.0
    light = if is_part { 50.0 } else { max(10.0, 200.0 - 0.9 * distance(x, y, 320, 240)) }
    (light, (light / 10.0).sqrt())
  })
}

// The light of a frame of 640 by 480 that's burnt out in the middle.
pub fn backlight(x: Int, y: Int) -> F64 { 300.0 - distance(x, y, 320, 240).powi(2) / 1250.0 }

// The level of a pixel in the finest black and white checks.
pub fn dither(x: Int, y: Int) -> Int { (x + y) % 2 * 255 }
