// What the blur, the gradient and the place should be for each pixel, as formulas for the claims.
// Nothing here is built. The lemmas say what follows from the formulas alone.

import ./pictures { Picture, nearest }

// The blur down, [1 4 6 4 1].
pub spec fn column_sum(picture: Picture, x: Int, y: Int) -> Int {
  opaque

  claim 0 <= result <= 16 * 255

  picture.at(x, y - 2)
    + 4 * picture.at(x, y - 1)
    + 6 * picture.at(x, y)
    + 4 * picture.at(x, y + 1)
    + picture.at(x, y + 2)
}

// The blur down and across, in sixteenths of a gray level.
pub spec fn blurred(picture: Picture, x: Int, y: Int) -> Int {
  opaque

  outer = column_sum(picture, x - 2, y) + column_sum(picture, x + 2, y)
  inner = column_sum(picture, x - 1, y) + column_sum(picture, x + 1, y)
  (outer + 4 * inner + 6 * column_sum(picture, x, y) + 8) / 16
}

// Beyond its border, the blurred picture repeats its nearest level.
pub spec fn level(picture: Picture, x: Int, y: Int) -> Int {
  opaque

  blurred(picture, nearest(x, picture.width), nearest(y, picture.height))
}

// How much the levels rise to the right, by the Sobel operator.
pub spec fn rise_across(picture: Picture, x: Int, y: Int) -> Int {
  opaque

  (level(picture, x + 1, y - 1) - level(picture, x - 1, y - 1))
    + 2 * (level(picture, x + 1, y) - level(picture, x - 1, y))
    + (level(picture, x + 1, y + 1) - level(picture, x - 1, y + 1))
}

pub spec fn rise_down(picture: Picture, x: Int, y: Int) -> Int {
  opaque

  (level(picture, x - 1, y + 1) - level(picture, x - 1, y - 1))
    + 2 * (level(picture, x, y + 1) - level(picture, x, y - 1))
    + (level(picture, x + 1, y + 1) - level(picture, x + 1, y - 1))
}

// The size of the larger rise.
pub spec fn slope(picture: Picture, x: Int, y: Int) -> Int {
  max(rise_across(picture, x, y).abs(), rise_down(picture, x, y).abs())
}

pub spec fn strength(picture: Picture, x: Int, y: Int) -> Int {
  opaque

  long = slope(picture, x, y)
  short = min(rise_across(picture, x, y).abs(), rise_down(picture, x, y).abs())
  max(long, long - long / 8 + short / 2)
}

// The gradient that's `k` pixels along the axis that's closer to this pixel's, times this pixel's.
pub spec fn sample(picture: Picture, x: Int, y: Int, k: Int) -> Int {
  opaque

  (across, down) = (rise_across(picture, x, y), rise_down(picture, x, y))
  i = nearest(if across.abs() >= down.abs() { x + k } else { x }, picture.width)
  j = nearest(if across.abs() >= down.abs() { y } else { y + k }, picture.height)
  across * rise_across(picture, i, j) + down * rise_down(picture, i, j)
}

// Where the edge crosses that axis, in 256ths of a pixel from this pixel's center.
pub spec fn crossing(picture: Picture, x: Int, y: Int) -> Int {
  opaque

  (before, after) = (sample(picture, x, y, -1), sample(picture, x, y, 1))
  top = if sample(picture, x, y, 0) >= max(before, after) {
    0
  } else if after >= before {
    1
  } else {
    -1
  }

  rise = sample(picture, x, y, top) - sample(picture, x, y, top - 1)
  fall = sample(picture, x, y, top) - sample(picture, x, y, top + 1)
  256 * top + (if min(rise, fall) >= 0 { quotient(128 * (rise - fall), rise + fall) } else { 0 })
}

// The spot on the edge that's nearest to a pixel, as far as that's within reach.
pub spec fn place(picture: Picture, x: Int, y: Int) -> (Int, Int) {
  opaque

  claim if 0 <= x < picture.width and 0 <= y < picture.height {
    (result.0 - 256 * x).abs() <= 256
      and 0 <= result.0 <= 256 * (picture.width - 1)
      and (result.1 - 256 * y).abs() <= 256
      and 0 <= result.1 <= 256 * (picture.height - 1)
  }

  (across, down) = (rise_across(picture, x, y), rise_down(picture, x, y))
  along = crossing(picture, x, y) * (if across.abs() >= down.abs() { across } else { down })
  right = quotient(along * across, across * across + down * down)
  below = quotient(along * down, across * across + down * down)
  (within_reach(x, right, picture.width), within_reach(y, below, picture.height))
}

spec fn within_reach(pixel: Int, shift: Int, size: Int) -> Int {
  max(0, min(256 * pixel + max(-256, min(shift, 256)), 256 * (size - 1)))
}

// It's rounded to the nearest whole number, and is 0 if there's nothing to divide by.
spec fn quotient(dividend: Int, divisor: Int) -> Int {
  if divisor <= 0 { 0 } else { dividend.sign() * ((dividend.abs() + divisor / 2) / divisor) }
}

// Whether no two pixels that share a side differ by more than `limit` gray levels.
pub spec fn steps_are_within(picture: Picture, limit: Int) -> Bool {
  opaque

  every y in 0..picture.height {
    every x in 0..picture.width { largest_step(picture, x, y) <= limit }
  }
}

spec fn largest_step(picture: Picture, x: Int, y: Int) -> Int {
  here = picture.at(x, y)
  max((here - picture.at(x + 1, y)).abs(), (here - picture.at(x, y + 1)).abs())
}

pub spec fn is_flat(picture: Picture) -> Bool { steps_are_within(picture, 0) }
pub spec fn is_gentle(picture: Picture) -> Bool { steps_are_within(picture, 1) }

pub spec fn is_shaded(picture: Picture) -> Bool {
  any y in 0..picture.height { picture.is_shaded_row(y) }
}

// A flat picture counts as gentle, and any other gentle one has shading to detect.
pub proof fn gentle_is_flat_or_shaded(picture: Picture) {
  claim if is_flat(picture) { is_gentle(picture) }
  claim if is_gentle(picture) { is_flat(picture) or is_shaded(picture) }
}

// A flat picture has no strength anywhere, and gentle shading has at most 176.
pub proof fn steps_limit_strength(picture: Picture, limit: Int, x: Int, y: Int) {
  require limit >= 0, steps_are_within(picture, limit)
  claim slope(picture, x, y) <= 128 * limit
  claim strength(picture, x, y) <= 176 * limit

  prove every j in y - 1..y + 2 {
    every i in x - 1..x + 2 { level_step(picture, i, j) <= 16 * limit }
  } by {
    steps_limit_levels(picture, limit, i, j)
  }
}

// The most that two pixels which share a side can differ by, in a picture of this kind.
pub spec fn step_limit(picture: Picture) -> Int {
  opaque

  claim result >= 0 and steps_are_within(picture, result)

  if is_flat(picture) { 0 } else if is_gentle(picture) { 1 } else { 255 }
}

spec fn level_step(picture: Picture, x: Int, y: Int) -> Int {
  here = level(picture, x, y)
  max((here - level(picture, x + 1, y)).abs(), (here - level(picture, x, y + 1)).abs())
}

proof fn steps_limit_levels(picture: Picture, limit: Int, x: Int, y: Int) {
  require limit >= 0, steps_are_within(picture, limit)
  claim level_step(picture, x, y) <= 16 * limit

  steps_limit_blur(picture, limit, nearest(x, picture.width), nearest(y, picture.height))
}

proof fn steps_limit_blur(picture: Picture, limit: Int, x: Int, y: Int) {
  require limit >= 0, steps_are_within(picture, limit)
  claim (blurred(picture, x, y) - blurred(picture, x + 1, y)).abs() <= 16 * limit
  claim (blurred(picture, x, y) - blurred(picture, x, y + 1)).abs() <= 16 * limit

  steps_limit_sums(picture, limit, x - 2, y)
  steps_limit_sums(picture, limit, x - 1, y)
  steps_limit_sums(picture, limit, x, y)
  steps_limit_sums(picture, limit, x + 1, y)
  steps_limit_sums(picture, limit, x + 2, y)
}

proof fn steps_limit_sums(picture: Picture, limit: Int, x: Int, y: Int) {
  require limit >= 0, steps_are_within(picture, limit)
  claim (column_sum(picture, x, y) - column_sum(picture, x + 1, y)).abs() <= 16 * limit
  claim (column_sum(picture, x, y) - column_sum(picture, x, y + 1)).abs() <= 16 * limit

  border_adds_no_step(picture, limit, x, y - 2)
  border_adds_no_step(picture, limit, x, y - 1)
  border_adds_no_step(picture, limit, x, y)
  border_adds_no_step(picture, limit, x, y + 1)
  border_adds_no_step(picture, limit, x, y + 2)
}

proof fn border_adds_no_step(picture: Picture, limit: Int, x: Int, y: Int) {
  require limit >= 0, steps_are_within(picture, limit)
  claim largest_step(picture, x, y) <= limit

  if not picture.is_empty() {
    prove largest_step(picture, nearest(x, picture.width), nearest(y, picture.height)) <= limit
  }
}

// Whether `bright` is `dark` with `lift` added to every pixel.
pub spec fn is_brightened(dark: Picture, bright: Picture, lift: Int) -> Bool {
  opaque

  (bright.width, bright.height) == (dark.width, dark.height) and every y in 0..dark.height {
    every x in 0..dark.width { bright.at(x, y) == dark.at(x, y) + lift }
  }
}

// Brightening changes no pixel's gradient, nor whether it counts as shading.
pub proof fn brightening_keeps_gradient(dark: Picture, bright: Picture, lift: Int, x: Int, y: Int) {
  require not dark.is_empty(), is_brightened(dark, bright, lift)
  claim rise_across(bright, x, y) == rise_across(dark, x, y)
  claim rise_down(bright, x, y) == rise_down(dark, x, y)
  claim strength(bright, x, y) == strength(dark, x, y)
  claim bright.is_shaded_at(x, y) == dark.is_shaded_at(x, y)

  prove every j in y - 1..y + 2 {
    every i in x - 1..x + 2 { level(bright, i, j) == level(dark, i, j) + 16 * lift }
  } by {
    brightening_lifts_blur(dark, bright, lift, nearest(i, dark.width), nearest(j, dark.height))
  }

  brightening_lifts_pixel(dark, bright, lift, x, y)
}

// Nor does it move any pixel's place.
pub proof fn brightening_keeps_place(dark: Picture, bright: Picture, lift: Int, x: Int, y: Int) {
  require not dark.is_empty(), is_brightened(dark, bright, lift)
  claim place(bright, x, y) == place(dark, x, y)

  brightening_keeps_gradient(dark, bright, lift, x, y)
  prove every k in -2..3 { sample(bright, x, y, k) == sample(dark, x, y, k) } by {
    brightening_keeps_gradient(
      dark,
      bright,
      lift,
      nearest(x + k, dark.width),
      nearest(y, dark.height),
    )
    brightening_keeps_gradient(
      dark,
      bright,
      lift,
      nearest(x, dark.width),
      nearest(y + k, dark.height),
    )
  }
}

proof fn brightening_lifts_blur(dark: Picture, bright: Picture, lift: Int, x: Int, y: Int) {
  require not dark.is_empty(), is_brightened(dark, bright, lift)
  claim blurred(bright, x, y) == blurred(dark, x, y) + 16 * lift

  prove every i in x - 2..x + 3 {
    column_sum(bright, i, y) == column_sum(dark, i, y) + 16 * lift
  } by {
    prove every j in y - 2..y + 3 { bright.at(i, j) == dark.at(i, j) + lift } by {
      brightening_lifts_pixel(dark, bright, lift, i, j)
    }
  }
}

proof fn brightening_lifts_pixel(dark: Picture, bright: Picture, lift: Int, x: Int, y: Int) {
  require not dark.is_empty(), is_brightened(dark, bright, lift)
  claim bright.at(x, y) == dark.at(x, y) + lift

  (i, j) = (nearest(x, dark.width), nearest(y, dark.height))
  prove bright.at(i, j) == dark.at(i, j) + lift
}
