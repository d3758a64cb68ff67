// A test has one seed, and often gives it to several helpers, or to one that hands it on to a
// drawing. If they all began with `random.new(seed)` they'd draw the same numbers, and a small
// picture would always come with the same texture, say. So these helpers each add an offset first.

import random

// `layout` is how a picture is padded or divided. The offsets are arbitrary, but changing one
// changes the pictures of the tests that have fixed seeds.
pub table Purpose | offset: Int {
  layout          | 1
  partly_flat     | 1
  contrast        | 2
  empty_frame     | 3
  texture         | 4
}

pub fn rng_for(purpose: Purpose, seed: Int) -> random.Rng { random.new(seed + purpose.offset) }
