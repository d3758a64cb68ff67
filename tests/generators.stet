// Draws pictures of many kinds at random, for tests of the rules that hold in all of them.

import random
import ../src/thresholds { Contrast }
import ./plain { Grid }
import ./samples
import ./scenes { Scene, distance }
import ./seeds

// Gentle shading of any shape: bowls, ripples, or level patches with the steepest slopes between
// them. It stays between 64 and 191, which leaves room for a part and for noise.
pub fn any_shading(width: Int, height: Int, seed: Int) -> Scene {
  var rng = random.new(seed)
  light = match rng.below(4) {
    0 => samples.lit_table(width, height, 10 + rng.below(200))
    1 => samples.discs(width, height, 4 + rng.below(30), seed)
    2 => samples.tiles(width, height, 1 + rng.below(40), 2 + rng.below(8), seed)
    else => Scene(width, height, (_, _) => 128).with_noise(1 + rng.below(50), seed)
  }

  is_inverted = rng.chance(0.5)
  gentle = Scene(width, height, (x, y) => light.at(x, y) / 2).made_gentle()
  Scene(width, height, (x, y) => if is_inverted {
    191 - gentle.at(x, y)
  } else {
    64 + gentle.at(x, y)
  })
}

// A slope of light that's cut off by a flat area, at black, white or gray, with a disc somewhere.
// Its levels are sometimes coarse.
pub fn any_partly_flat(width: Int, height: Int, seed: Int) -> Scene {
  var rng = seeds.rng_for(:partly_flat, seed)
  (cx, cy, slope) = (rng.below(width), rng.below(height), rng.float())
  (peak, sigma) = (F64(rng.below(60) - 10), 1 + rng.below(14))
  spot = scenes.photo(width, height, sigma, seed, (x, y) => peak - slope * distance(x, y, cx, cy))

  (ground, gain) = (rng.below(256), [-4, -1, -1, 1, 1, 2][rng.below(6)])
  scenes
    .Scene(width, height, (x, y) => ground + gain * spot.at(x, y))
    .with_disc(rng.below(width), rng.below(height), rng.below(12), rng.below(81) - 40)
}

// Lays bold texture over up to `percent` of a scene. It's in strips of any width and
// slant, or in scattered squares of any size from one pixel, and never where `is_clear` says.
pub fn any_texture_over(
  scene: Scene,
  percent: Int,
  seed: Int,
  is_clear: fn(Int, Int) -> Bool,
) -> Scene {
  var rng = seeds.rng_for(:texture, seed)
  (across, down) = [(1, 0), (0, 1), (1, 1), (3, 1), (0, 0)][rng.below(5)]
  (period, shift, kind) = (3 + rng.below(1 + rng.below(70)), rng.below(70), rng.below(3))
  side = 1 + period / 8
  squares = Grid(scene.width.ceil_div(side), scene.height.ceil_div(side), (_, _) => rng.below(100))

  var room = scene.width * scene.height * percent / 100
  Scene(scene.width, scene.height, (x, y) => {
    is_textured = if (across, down) == (0, 0) {
      squares.at(x / side, y / side) < percent
    } else {
      (across * x + down * y + shift) % period * 100 < period * percent
    }

    if not is_textured or is_clear(x, y) or room == 0 { return scene.at(x, y) }
    room -= 1
    [(x + y) % 2 * 255, 255 * rng.below(2), rng.below(256)][kind]
  })
}

// A faintest step to ask for. It's often small enough for shading or noise to overrule it.
pub fn any_contrast(seed: Int) -> Contrast {
  var rng = seeds.rng_for(:contrast, seed)
  limit = [10, 40, 255][rng.below(3)]
  1 + rng.below(limit)
}

// A scene of any kind. Its width is often tiny, or close to a whole number of vectors or cells.
pub fn any_scene(seed: Int) -> Scene {
  var rng = random.new(seed)
  width = if rng.chance(0.5) {
    1 + rng.below(80)
  } else if rng.chance(0.5) {
    max(1, 32 * rng.below(4) + rng.below(5) - 2)
  } else {
    58 * (1 + rng.below(4)) + rng.below(14) - 5
  }

  height = 1 + rng.below(28)
  any_of_size(width, height, seed, edit rng)
}

// A scene of any kind that has several bands, and several tiles in each.
pub fn any_large_scene(seed: Int) -> Scene {
  var rng = random.new(seed)
  (width, height) = (100 + rng.below(430), 100 + rng.below(200))
  if rng.chance(0.7) { return any_of_size(width, height, seed, edit rng) }

  // Long outlines, with calm cells between them.
  samples.discs(width, height, 40 + rng.below(200), seed).with_noise(rng.below(8), seed)
}

fn any_of_size(width: Int, height: Int, seed: Int, edit rng: random.Rng) -> Scene {
  match rng.below(8) {
    0 => samples.discs(width, height, 9, seed)
    1 => samples.discs(width, height, 12, seed).with_noise(1 + rng.below(12), seed)
    2 => samples.tiles(width, height, 1 + rng.below(8), 2, seed)
    3 => samples.tiles(width, height, 1 + rng.below(8), 3 + rng.below(6), seed)
    4 => samples.tiles(width, height, 1 + rng.below(4), 256, seed)
    5 => scenes
      .Scene(width, height, (_, _) => 128)
      .with_disc(rng.below(width), rng.below(height), rng.below(12), rng.below(21) - 10)
    6 => any_partly_flat(width, height, seed)
    else => any_shading(width, height, seed)
      .with_disc(rng.below(width), rng.below(height), rng.below(12), rng.below(41) - 20)
      .with_even_noise(rng.below(3), seed)
  }
}

// An empty frame of 200 by 150 with a lamp somewhere, from a sensor whose levels are `step` apart.
// The light changes by up to a level for each pixel, and levels off anywhere from well out of range
// to well within it. The noise has a deviation of up to 8 at the lamp, and is either alike
// everywhere or grows with the light. Half of the frames are negatives, which burn out where the
// rest black out.
pub fn any_empty_frame(seed: Int, step: Int) -> Scene {
  var rng = seeds.rng_for(:empty_frame, seed)
  (cx, cy, slope) = (rng.below(200), rng.below(150), rng.float())
  (floor, sigma) = (F64(rng.below(60) - 35), min(8.0, 1.0 + 10.0 * rng.float()))
  peak = floor + 150.0 * slope * rng.float()
  (grows, is_negative) = (rng.chance(0.5), rng.chance(0.5))
  frame = scenes
    .uneven_photo(200, 150, seed, (x, y) => {
      light = max(floor, peak - slope * distance(x, y, cx, cy))
      share = if grows { (light - floor + 8.0) / (peak - floor + 8.0) } else { 1.0 }
      (light / F64(step), sigma * share.sqrt() / F64(step))
    })
    .times(step)

  Scene(200, 150, (x, y) => if is_negative { 255 - frame.at(x, y) } else { frame.at(x, y) })
}
