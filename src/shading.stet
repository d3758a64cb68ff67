// Looks for shading, from the differences between a picture's pixels.

import ./bands { Band }
import ./pictures { Picture }

// Whether any pixel of the band differs by exactly one gray level from the one to its right or the
// one below. That's so in all gentle shading that isn't flat, and never in a clean step of 2 or
// more on an even ground.
pub simd fn has_step_of_one(picture: Picture, band: Band) -> Bool {
  claim never panics
  claim result == any y in band.top..band.bottom { picture.is_shaded_row(y) }

  if picture.is_empty() { return false }
  for y in band.top..band.bottom {
    row = picture.nearest_row(y)
    if any_differ_by_one(row[..row.size - 1], row[1..]) { return true }
    if any_differ_by_one(row, picture.nearest_row(y + 1)) { return true }
  }

  false
}

inline fn any_differ_by_one(from: [u8], to: [u8]) -> Bool {
  require from.size == to.size
  claim result == any x in 0..from.size { (Int(from[x]) - to[x]).abs() == 1 }

  // The loop doesn't stop early, so that it can use vectors.
  var found: u8 = 0
  for x in 0..from.size { found |= u8(max(from[x], to[x]) - min(from[x], to[x]) == 1) }
  found != 0
}
