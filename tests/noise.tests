// Rule 8: noise isn't outlined. It can by rare chance look like an edge, so the seeds are fixed.

import outlines
import ./generators
import ./options { find_bridged_or_not, find_every_way }
import ./samples
import ./scenes { Scene, distance }

// Noise that fills a picture.

// Whatever tells edges from noise mustn't go by its being Gaussian, or by its steps of one level.
test "noise of any kind is still noise" {
  seed = each(0..4)
  gray = Scene(130, 70, (_, _) => 128)
  (slight, even) = (gray.with_noise(1, seed), gray.with_even_noise(1, seed))
  two_levels = samples.tiles(130, 70, 1, 2, seed)
  noisy = match each(0..6) {
    0 => Scene(130, 70, (x, y) => 128 + 4 * (slight.at(x, y) - 128))
    1 => Scene(130, 70, (x, y) => 128 + 8 * (even.at(x, y) - 128))
    2 => two_levels
    3 => Scene(130, 70, (x, y) => if y < 50 { two_levels.at(x, y) } else { 128 })
    4 => Scene(130, 70, (_, _) => 3).with_noise(8, seed)
    else => Scene(130, 70, (x, y) => 20 + x + y).with_noise(3, seed)
  }

  expect outlines.find(noisy.picture()).chains.is_empty()
}

test "heavy noise has no outlines" {
  heavy = Scene(320, 240, (_, _) => 128).with_noise(20, 1)
  expect find_bridged_or_not(heavy).chains.size == 0
}

// Noise as real sensors make it: stronger where the light is, clipped, or in coarse levels.

test "noise that grows with the light has no outlines" {
  expect find_every_way(samples.lamp_frame(has_disc: false)).chains.size == 0
}

test "a frame that's mostly blacked out or burnt out has no outlines, though none of it is flat" {
  kind = each(0..3)
  frame = scenes.photo(640, 480, 8, 1, (x, y) => {
    r = distance(x, y, 320, 240)
    [max(-4.0, 100.0 - 0.6 * r), min(259.0, 155.0 + 0.6 * r), 262.0 - r * r / 11000.0][kind]
  })

  expect find_every_way(frame).chains.size == 0
}

test "a dark frame has no outlines after digital gain" {
  frame = if each(2, 4) == 2 {
    scenes.photo(640, 480, 2, 1, (_, _) => -2.0).times(2)
  } else {
    scenes.photo(640, 480, 2, 1, (x, y) => 1.0 - distance(x, y, 320, 240).powi(2) / 8000.0).times(4)
  }

  expect find_every_way(frame).chains.size == 0
}

test "no empty frame has outlines, however its noise is clipped, varies or is rounded" {
  expect find_every_way(generators.any_empty_frame(each(0..150), each(1..=4))).chains.size == 0
}

// Noise beside a flat area, as when a backlight is burnt out.

test "an empty backlight that's burnt out in the middle has no outlines" {
  frame = scenes.photo(640, 480, each(4, 6), 1, samples.backlight)
  expect find_bridged_or_not(frame).chains.size == 0
}

test "a spotlight whose surroundings are crushed to black has no outlines" {
  spotlight = scenes.photo(640, 480, 6, 1, (x, y) => 100.0 - 0.7 * distance(x, y, 320, 240))
  expect find_bridged_or_not(spotlight).chains.size == 0
}

test "noise in a tenth of a flat gray picture has no outlines" {
  noisy = Scene(320, 24, (_, _) => 128).with_noise(8, 1)
  frame = Scene(320, 240, (x, y) => if y < 24 { noisy.at(x, y) } else { 128 })
  expect find_bridged_or_not(frame).chains.size == 0
}

type Layout = top | bottom | left | right | rim | middle | corners | columns

// Whether a pixel of a 320 by 240 picture is in a region that has about `percent` of them.
fn Layout.has(self, x: Int, y: Int, percent: Int) -> Bool {
  (across, down) = ((2 * x - 319).abs(), (2 * y - 239).abs())
  match self {
    :top => 100 * y < 240 * percent
    :bottom => 100 * (239 - y) < 240 * percent
    :left => 100 * x < 320 * percent
    :right => 100 * (319 - x) < 320 * percent
    :rim => 100 * max(3 * across, 4 * down).pow(2) > 960 * 960 * (100 - percent)
    :middle => 100 * max(3 * across, 4 * down).pow(2) < 960 * 960 * percent
    :corners => 100 * max(960 - 3 * across, 960 - 4 * down).pow(2) < 960 * 960 * percent
    :columns => 100 * (x % 64) < 64 * percent
  }
}

test "noise has no outlines, wherever the flat area is and however large" {
  (layout, percent, sigma) = (each(Layout.all), each(10, 45, 80), each(3, 8))
  shade = 30 + 25 * Int(layout)
  noisy = Scene(320, 240, (_, _) => shade).with_noise(sigma, percent + Int(layout))
  frame = Scene(320, 240, (x, y) => if layout.has(x, y, percent) { noisy.at(x, y) } else { shade })
  expect outlines.find(frame.picture()).chains.size == 0
}

// The light comes within the range of a byte by at most `depth`. Where that's little, even the
// noise that's left is mostly clipped.
test "noise has no outlines, however far a frame is burnt out or blacked out" {
  (depth, spread, sigma) = (each(-4, 4, 15, 40), each(400.0, 1000.0), each(4, 8))
  is_burnt = each(false, true)
  frame = scenes.photo(320, 240, sigma, depth + 4, (x, y) => {
    reach = distance(x, y, 160, 120).powi(2) / spread
    if is_burnt { 255.0 - F64(depth) + 40_000.0 / spread - reach } else { F64(depth) - reach }
  })

  expect outlines.find(frame.picture()).chains.size == 0
}

test "heavy noise over most of a picture is still noise, beside a flat area" {
  (sigma, depth, ground) = (each(20, 40), each(150, 220), each(0, 128, 255))
  noisy = Scene(320, 240, (_, _) => 128).with_noise(sigma, 1)
  frame = Scene(320, 240, (x, y) => if y < depth { noisy.at(x, y) } else { ground })
  expect outlines.find(frame.picture()).thresholds.strong > 80 * sigma
}

// The rule outranks a small number for the faintest step.

test "with a number of 1, camera noise has no outlines, whether or not most of the frame is flat" {
  (sigma, (peak, slope)) = (each(1, 4, 8), each((128.0, 0.0), (60.0, -0.7), (195.0, 0.7)))
  frame = scenes.photo(320, 240, sigma, 1, (x, y) => peak + slope * distance(x, y, 160, 120))
  found = outlines.find(frame.picture(), faintest: 1)
  expect found.chains.is_empty() and found.thresholds.strong > 176 + 80 * sigma
}
