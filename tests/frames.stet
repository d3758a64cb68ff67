// Draws camera frames, each with uneven light and a few gray levels of noise.

import random
import ./scenes { Scene }

pub type Subject = empty_table | large_parts | small_parts | dense_print

pub fn frame(subject: Subject, width: Int, height: Int, seed: Int) -> Scene {
  var rng = random.new(seed), scene = Scene(width, height, (_, _) => 200)
  match subject {
    :empty_table => {}
    :large_parts => add_parts(edit scene, height / 2, edit rng)
    :small_parts => add_parts(edit scene, max(12, height / 60), edit rng)
    :dense_print => add_print(edit scene, max(2, height / 1000), edit rng)
  }

  // The light falls off by a third toward the corners. The noise has a deviation of 2 levels.
  reach = width * width + height * height
  for y in 0..height {
    for x in 0..width {
      light = 300 - 100 * ((2 * x - width).pow(2) + (2 * y - height).pow(2)) / reach
      noise = rng.below(1 << 16).count_ones() - 8
      scene.pixels[y * width + x] = u8((scene.at(x, y) * light / 300 + noise).clamp(0, 255))
    }
  }

  scene
}

// Puts a washer or a turned plate of some shade in each square of a grid.
fn add_parts(edit scene: Scene, pitch: Int, edit rng: random.Rng) {
  for top in 0..=scene.height - pitch by pitch {
    for left in 0..=scene.width - pitch by pitch {
      (is_washer, depth) = (rng.chance(0.5), 60.0 + 110.0 * rng.float())
      (radius, angle) = (F64(pitch) * (0.28 + 0.12 * rng.float()), 3.2 * rng.float())
      (cos, sin, middle) = (angle.cos(), angle.sin(), F64(pitch) / 2.0 - rng.float())
      for j in 0..pitch {
        for i in 0..pitch {
          (u, v) = (F64(i) - middle, F64(j) - middle)
          outside = if is_washer {
            ((u * u + v * v).sqrt() - 0.7 * radius).abs() - 0.3 * radius
          } else {
            max((u * cos + v * sin).abs() - 0.85 * radius, (v * cos - u * sin).abs() - 0.5 * radius)
          }

          shade = 200.0 - depth * (0.5 - outside).clamp(0.0, 1.0)
          scene.pixels[(top + j) * scene.width + left + i] = u8(shade.to_int_clamped(0, 255))
        }
      }
    }
  }
}

// The strokes that letters are made of, between points of a grid that's 4 across and 6 down.
const strokes = [
  (0, 0, 0, 6),
  (4, 0, 4, 6),
  (2, 0, 2, 6),
  (0, 0, 4, 0),
  (0, 3, 4, 3),
  (0, 6, 4, 6),
  (0, 0, 4, 6),
  (0, 6, 4, 0),
  (0, 3, 4, 6),
  (0, 0, 2, 3),
]

// Fills the scene with lines of made-up letters, whose strokes are `pen` pixels thick.
fn add_print(edit scene: Scene, pen: Int, edit rng: random.Rng) {
  (across, down) = (7 * pen, 10 * pen)
  letters = List.filled_by(60, _ => letter(across, down, F64(pen), edit rng))
  for top in 0..=scene.height - down by down {
    for left in 0..=scene.width - across by across {
      if rng.below(7) == 0 { continue }
      shape = letters[rng.below(letters.size)]
      for j in 0..down {
        at = (top + j) * scene.width + left
        scene.pixels[at..at + across].copy_from(shape.pixels.chunk(j, across))
      }
    }
  }
}

fn letter(width: Int, height: Int, pen: F64, edit rng: random.Rng) -> Scene {
  chosen = List.filled_by(3, _ => strokes[rng.below(strokes.size)])
  Scene(width, height, (x, y) => {
    var nearest = F64.infinity()
    for (ax, ay, bx, by) in chosen {
      (u, v) = (F64(x) / pen - 1.3 - F64(ax), F64(y) / pen - 1.8 - F64(ay))
      (du, dv) = (F64(bx - ax), F64(by - ay))
      along = ((u * du + v * dv) / (du * du + dv * dv)).clamp(0.0, 1.0)
      nearest = min(nearest, (u - along * du).hypot(v - along * dv))
    }

    200 - (160.0 * (0.5 + pen * (0.5 - nearest))).to_int_clamped(0, 160)
  })
}
