// Rule 8: allowing for noise hides no more than a deviation of 10 would, so a part that stands out
// from it is still found. Noise can by rare chance look like an edge, so most seeds are fixed.

import outlines { Thresholds }
import ./generators
import ./options { find_bridged_or_not, find_every_way }
import ./rims { is_around, loops_around }
import ./samples
import ./scenes { Scene, distance }

test "a faint disc is found in slight noise" {
  faint = Scene(320, 240, (_, _) => 100).with_disc(160, 120, 50, 16).with_noise(3, 1)
  expect find_bridged_or_not(faint).chains
    .any(chain => is_around(chain, 160, 120, 50, tolerance: 2.0))
}

test "a part in the dark is all that's found where noise grows with the light" {
  chains = find_every_way(samples.lamp_frame(has_disc: true)).chains
  expect chains.size == 1 and is_around(chains[0], 80, 80, 40, tolerance: 2.0)
}

test "a faint part is all that's found on a burnt-out backlight, however bright the frame is" {
  frame = scenes.photo(640, 480, 4, 1, (x, y) => {
    if distance(x, y, 320, 240) <= 40.0 { 225.0 } else { samples.backlight(x, y) }
  })

  darker = Scene(640, 480, (x, y) => frame.at(x, y) - 100)
  bridge_gaps = each(false, true)
  found = outlines.find(frame.picture(), bridge_gaps)
  expect found.chains.size == 1 and loops_around(found.chains, 320, 240, 40, tolerance: 2.0) == 1
  expect outlines.find(darker.picture(), bridge_gaps) == found
}

test "a part that stands out from the noise is all that's found, in the noise or beside it" {
  (sigma, cx, sign) = (each(2, 4, 8), each(40, 200), each(-1, 1))
  noisy = Scene(80, 240, (_, _) => 128).with_noise(sigma, cx)
  ground = Scene(320, 240, (x, y) => if x < 80 { noisy.at(x, y) } else { 128 })
  contrast = sign * each(8 + 3 * sigma, 90)
  found = outlines.find(ground.with_disc(cx, 120, 25, contrast).picture())
  expect found.chains.size == 1 and loops_around(found.chains, cx, 120, 25, tolerance: 2.0) == 1
}

test "a noisy area of 48 by 48 counts wherever it is, and doesn't hide a step of 28 levels" {
  (left, top, sigma) = (each(1, 9, 17, 25), each(0, 8, 16, 24), each(4.0, 8.0))
  frame = scenes.uneven_photo(160, 100, left + top, (x, y) => {
    is_noisy = 0 <= x - left < 48 and 0 <= y - top < 48
    (if x < 130 { 100.0 } else { 128.0 }, if is_noisy { sigma } else { 1.0 })
  })

  [step] = find_every_way(frame).chains else panic("it has one chain")
  expect step.points.size >= 100 and step.points.all(point => point.x is 129..=130)
}

// Noise of deviation 10 asks for 1072, which is a step of 27 levels.
test "allowing for any empty frame's noise hides no more than a deviation of 10 would" (seed: u32) {
  frame = generators.any_empty_frame(seed, each(1..=4))
  expect outlines.find(frame.picture(), faintest: 1).thresholds.strong <= 1072

  // With no number, the threshold has to clear the frame's own background too.
  sign = if frame.at(100, 75) < 128 { 1 } else { -1 }
  found = outlines.find(frame.with_disc(100, 75, 30, 60 * sign).picture())
  expect found.chains.sum(
    chain => chain.points.count(point => rims.is_near(point, 100, 75, 30, tolerance: 2.0))
  ) >= 150
}

test "the heaviest noise doesn't overrule a number of 39" {
  noisy = Scene(64, 64, (_, _) => 128).with_noise(each(10, 20, 60), 1)
  expect outlines.find(noisy.picture(), faintest: 39).thresholds
    == Thresholds { weak: 624, strong: 1248 }
}
