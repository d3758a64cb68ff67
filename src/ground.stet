// Roughness is measured in runs, and a little bold texture makes a whole run rough. So thin strips
// of it can make most runs rough, though most pixels are ground. This counts those pixels.

import parallel
import ./bands { Band }
import ./pictures { Picture }

// Black and white noise fills a block of 4 by 4 with one level by chance, but not one of these.
const block_width = 8
const block_height = 4

// A block is quiet if its levels are no further apart than this. Noise of deviation 5 leaves most
// blocks quiet, and noise of deviation 10 hardly any.
const max_quiet_range = 24

// Whether over half of the pixels are ground. They are if they're in a quiet block, or have the
// ground's level, however closely texture surrounds them. The ground's level is one that fills a
// block. `may_be_flat` saves time where no block can be filled.
pub fn fills_most(picture: Picture, all_bands: [Band], may_be_flat: Bool) -> Bool {
  parts = parallel.map(all_bands, band => tally(picture, band, may_be_flat))
  var most_of_a_level = 0
  for level in 0..256 {
    if parts.any(part => part.fills_block[level]) {
      most_of_a_level = max(most_of_a_level, parts.sum(part => part.others[level]))
    }
  }

  parts.sum(part => part.quiet) + most_of_a_level > picture.width * picture.height / 2
}

type Tally {
  // The number of pixels in quiet blocks, and of the other pixels at each level.
  quiet: Int = 0,
  others: [Int; 256] = [0; 256],
  fills_block: [Bool; 256] = [false; 256],
}

// Looks at the blocks that start in a band. One that the border cuts short is never quiet.
simd fn tally(picture: Picture, band: Band, may_be_flat: Bool) -> Tally {
  require 0 <= band.top <= band.bottom <= picture.height, band.bottom <= band.top + bands.max_size
  claim never panics

  var found = Tally {}
  for top in band.top.round_up(block_height)..band.bottom by block_height {
    height = min(block_height, picture.height - top)
    rows = [
      picture.nearest_row(top),
      picture.nearest_row(top + 1),
      picture.nearest_row(top + 2),
      picture.nearest_row(top + 3),
    ]
    for left in 0..picture.width by block_width {
      width = min(block_width, picture.width - left)
      if width == block_width and height == block_height {
        (darkest, brightest) = level_range(rows, left)
        if darkest == brightest { found.fills_block[darkest] = true }
        if brightest - darkest <= max_quiet_range {
          found.quiet += block_width * block_height
          continue
        }
      }

      if not may_be_flat { continue }
      for j in 0..height {
        for i in 0..width {
          // No count can overflow, since a row has under 2^31 pixels.
          invariant every count in found.others {
            count <= ((top - band.top) << 32) + block_height * left + block_width * j + i
          }

          found.others[rows[j][left + i]] += 1
        }
      }
    }
  }

  found
}

inline fn level_range(rows: [[u8]; block_height], left: Int) -> (u8, u8) {
  var levels = [u8(0); block_width * block_height]
  for j in 0..block_height { levels.store_le64(block_width * j, rows[j].load_le64(left)) }

  var darkest: u8 = 255, brightest: u8 = 0
  for level in levels {
    (darkest, brightest) = (min(darkest, level), max(brightest, level))
  }

  (darkest, brightest)
}
