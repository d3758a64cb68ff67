// Noise as real sensors make it. It can by rare chance look like an edge, so the seeds are fixed.

import outlines
import ./generators
import ./options { find_every_way }
import ./rims { is_around }
import ./samples
import ./scenes { Scene, distance }

test "noise that grows with the light has no outlines" {
  expect find_every_way(samples.lamp_frame(has_disc: false)).chains.size == 0
}

test "a part in the dark is all that's found where noise grows with the light" {
  chains = find_every_way(samples.lamp_frame(has_disc: true)).chains
  expect chains.size == 1 and is_around(chains[0], 80, 80, 40, tolerance: 2.0)
}

test "a faint disc is found in slight noise, and heavy noise has no outlines" {
  bridge_gaps = each(false, true)
  faint = Scene(320, 240, (_, _) => 100).with_disc(160, 120, 50, 16).with_noise(3, 1)
  expect outlines.find(faint.picture(), bridge_gaps).chains
    .any(chain => is_around(chain, 160, 120, 50, tolerance: 2.0))

  heavy = Scene(320, 240, (_, _) => 128).with_noise(20, 1)
  expect outlines.find(heavy.picture(), bridge_gaps).chains.size == 0
}

test "a frame that's mostly blacked out or burnt out has no outlines, though none of it is flat" {
  kind = each(0..3)
  frame = scenes.photo(640, 480, 8, 1, (x, y) => {
    r = distance(x, y, 320, 240)
    [max(-4.0, 100.0 - 0.6 * r), min(259.0, 155.0 + 0.6 * r), 262.0 - r * r / 11000.0][kind]
  })

  expect find_every_way(frame).chains.size == 0
}

test "a dark frame has no outlines after digital gain" {
  frame = if each(2, 4) == 2 {
    scenes.photo(640, 480, 2, 1, (_, _) => -2.0).times(2)
  } else {
    scenes.photo(640, 480, 2, 1, (x, y) => 1.0 - distance(x, y, 320, 240).powi(2) / 8000.0).times(4)
  }

  expect find_every_way(frame).chains.size == 0
}

// The rest try frames of all those kinds.

test "no empty frame has outlines, however its noise is clipped, varies or is rounded" {
  expect find_every_way(generators.any_empty_frame(each(0..150), each(1..=4))).chains.size == 0
}

// Noise of deviation 10 asks for 1072, which is a step of 27 levels.
test "allowing for any empty frame's noise hides no more than a deviation of 10 would" (seed: u32) {
  frame = generators.any_empty_frame(seed, each(1..=4))
  expect outlines.find(frame.picture(), faintest: 1).thresholds.strong <= 1072

  // With no number, the threshold has to clear the frame's own background too.
  sign = if frame.at(100, 75) < 128 { 1 } else { -1 }
  found = outlines.find(frame.with_disc(100, 75, 30, 60 * sign).picture())
  expect found.chains.sum(
    chain => chain.points.count(point => rims.is_near(point, 100, 75, 30, tolerance: 2.0))
  ) >= 150
}

test "a noisy area of 48 by 48 counts wherever it is, and doesn't hide a step of 28 levels" {
  (left, top, sigma) = (each(1, 9, 17, 25), each(0, 8, 16, 24), each(4.0, 8.0))
  frame = scenes.uneven_photo(160, 100, left + top, (x, y) => {
    is_noisy = 0 <= x - left < 48 and 0 <= y - top < 48
    (if x < 130 { 100.0 } else { 128.0 }, if is_noisy { sigma } else { 1.0 })
  })

  [step] = find_every_way(frame).chains else panic("it has one chain")
  expect step.points.size >= 100 and step.points.all(point => point.x is 129..=130)
}
