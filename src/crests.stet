// The third pass keeps the crest of each change. A crest is a pixel that's stronger than its two
// neighbors in one of its gradient's directions. The textbook rule tries only the nearest
// direction, but that leaves a gap at every clean, upright T.
//
// Every comparison is made once and kept as a bit, and the rule is then applied to the bits.

import masks
import ./bands { Band }
import ./bitmap { block_words }
import ./gradient { Sobel }
import ./pictures { Picture }
import ./strips { Plane, Strip, first_own_bit, strip_pitch }
import ./thresholds { Thresholds }
import ./tiles { Level, lanes, pitch }

// Room for the comparisons of one strip.
pub type Finder {
  // A gradient has the nearer axis, or both at a tie, and also a diagonal if it's close to one.
  horizontal: Plane = Plane {},
  vertical: Plane = Plane {},
  slanted: Plane = Plane {},
  // Whether its diagonal would be from the bottom left to the top right.
  rising: Plane = Plane {},
  // Whether the strength grows along each line of the 2 by 2 square whose top left is this pixel.
  grows_right: Plane = Plane {},
  grows_down: Plane = Plane {},
  grows_down_right: Plane = Plane {},
  grows_down_left: Plane = Plane {},
  at_least_weak: Plane = Plane {},
}

pub fn Finder.new() -> Finder { Finder {} }

// Fills in a strip's strengths and crests. `levels` starts a pixel above and to the left of it.
pub simd fn Finder.fill(
  edit self,
  edit strip: Strip,
  levels: [Level],
  picture: Picture,
  chosen: Thresholds,
) {
  @measure(edit strip, levels)

  // The picture's columns are the bits from `start` up to `end`, and may go far beyond the word.
  start = first_own_bit - strip.left
  end = start + picture.width
  band = Band { top: strip.top, bottom: strip.top + strip.row_count }
  edit strengths = strip.strengths[..strip.row_count * strip_pitch + lanes]
  tiles.repeat_sides(edit strengths, strip_pitch, start, end)
  tiles.repeat_ends(edit strengths, strip_pitch, band, picture.height)

  @compare(edit strip, u16(chosen.weak), u16(chosen.strong))
  for y in [0, picture.height - 1] {
    if band.top <= y < band.bottom { @narrow_row(y - band.top) }
  }

  inside = bits_from(start) & ~bits_from(end)
  @combine(edit strip, inside, inside & ~(bits_from(start + 1) & ~bits_from(end - 1)))
}

inline fn bits_from(first: Int) -> u64 {
  if first < 64 { u64.max_value() <<% max(first, 0) } else { 0 }
}

inline fn Finder.measure(edit self, edit strip: Strip, levels: [Level]) {
  var sobels = [Sobel(levels), Sobel(levels[lanes..])]
  for i in 0..strip.row_count {
    row = levels[(i + 2) * pitch..][..strip_pitch + 2]
    edit strengths = strip.strengths[i * strip_pitch..][..strip_pitch]
    for half in 0..2 {
      slopes = sobels[half].next(row[half * lanes..])
      var across = [u16(0); lanes], down = [u16(0); lanes]
      var long = [gradient.Slope(0); lanes], short = [gradient.Slope(0); lanes]
      for k in 0..lanes {
        (across[k], down[k]) = (slopes.across(k), slopes.down(k))
        (long[k], short[k]) = (slopes.long(k), slopes.short(k))
      }

      for k in 0..lanes {
        strengths[half * lanes + k] = gradient.length(long[k], short[k])
      }

      @horizontal.set_half(i, half, masks.bitmask_x32(k => across[k] >= down[k]))
      @vertical.set_half(i, half, masks.bitmask_x32(k => down[k] >= across[k]))
      @slanted.set_half(i, half, masks.bitmask_x32(k => short[k] + short[k] > long[k]))
      @rising.set_half(i, half, masks.bitmask_x32(k => (slopes.dx[k] ^ slopes.dy[k]) < 0))
    }
  }
}

inline fn Finder.compare(edit self, edit strip: Strip, weak: u16, strong: u16) {
  for i in 0..strip.row_count - 1 {
    rows = strip.strengths[i * strip_pitch..][..2 * strip_pitch + 1]
    for half in 0..2 {
      var here = [u16(0); lanes], right = [u16(0); lanes]
      var below = [u16(0); lanes], below_right = [u16(0); lanes]
      for k in 0..lanes {
        at = half * lanes + k
        (here[k], right[k]) = (rows[at], rows[at + 1])
        (below[k], below_right[k]) = (rows[at + strip_pitch], rows[at + strip_pitch + 1])
      }

      @grows_right.set_half(i, half, masks.bitmask_x32(k => right[k] > here[k]))
      @grows_down.set_half(i, half, masks.bitmask_x32(k => below[k] > here[k]))
      @grows_down_right.set_half(i, half, masks.bitmask_x32(k => below_right[k] > here[k]))
      @grows_down_left.set_half(i, half, masks.bitmask_x32(k => below[k] > right[k]))
      @at_least_weak.set_half(i, half, masks.bitmask_x32(k => here[k] >= weak))
      strip.strong.set_half(i, half, masks.bitmask_x32(k => here[k] >= strong))
    }
  }
}

// Leaves a slanted pixel on the picture's border with only its diagonal. The repeated pixels beyond
// it skew the strengths there, so trying its axis too would fork an edge as it leaves the picture.
inline fn Finder.narrow_row(edit self, i: Int) {
  @horizontal.set_row(i, @horizontal.row(i) & ~@slanted.row(i))
  @vertical.set_row(i, @vertical.row(i) & ~@slanted.row(i))
}

// The strength grows on the way to a crest, and not on the way from it. So where a clean step has
// two equal pixels at its top, only the first is a crest. `sides` are narrowed as in `narrow_row`.
inline fn Finder.combine(edit self, edit strip: Strip, inside: u64, sides: u64) {
  for first in 1..strip.row_count - 1 by block_words {
    var crests = [u64(0); block_words]
    for k in 0..block_words {
      i = first + k
      across = (@grows_right.row(i) <<% 1) & ~@grows_right.row(i)
      down = @grows_down.row(i - 1) & ~@grows_down.row(i)
      falling = (@grows_down_right.row(i - 1) <<% 1) & ~@grows_down_right.row(i)
      rising = @grows_down_left.row(i - 1) & ~(@grows_down_left.row(i) <<% 1)

      on_axis = (@horizontal.row(i) & across) | (@vertical.row(i) & down)
      on_diagonal = (@rising.row(i) & rising) | (~@rising.row(i) & falling)
      slanted = @slanted.row(i)
      crests[k] =
        ((on_axis & ~(slanted & sides)) | (on_diagonal & slanted)) & @at_least_weak.row(i) & inside
    }

    for k in 0..block_words { strip.crests.set_row(first + k, crests[k]) }
  }

  strip.crests.set_row(strip.row_count - 1, 0)
}
