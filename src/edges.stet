// The second trip through the picture finds the edge pixels, now that the thresholds are known.

import parallel
import ./bands { Band }
import ./bitmap { Bitmap, Index }
import ./crests { Finder }
import ./hysteresis
import ./pictures { Picture }
import ./strips { Strip }
import ./survey { Survey }
import ./thinning { Elbow, Thinner }
import ./tiles { Tile, cell_width, pitch, tile_width }
import ./trimming

// Returns the crests that are left after thinning and trimming, and are strong or connect to a
// strong one.
pub fn find(picture: Picture, survey: Survey, band_size: Int) -> Bitmap {
  all_bands = bands.of_size(band_size, picture.height)
  var edges = Bitmap(picture.width, picture.height)
  bounds =
    List.filled_by(all_bands.size + 1, i => min(i * band_size, picture.height) * edges.row_size)
  parts = parallel.map_parts(
    edit edges.rows(Band { top: 0, bottom: picture.height }),
    bounds,
    (i, edit bytes) => find_in_band(picture, survey, all_bands[i], edit bytes),
  )

  // Thinning comes first, or it could remove the only strong pixel of an outline that was kept.
  thinning.thin(edit edges, parts.flat_map(part => part.elbows))
  hysteresis.drop_unconnected(edit edges, parts.flat_map(part => part.weak))
  trimming.trim_hairs(edit edges, all_bands, point => survey.is_strong(picture, point))
  edges
}

// The pixels of a band that may yet be removed.
type Undecided { elbows: List<Elbow> = [], weak: List<Index> = [] }

// Writes a band's crests to `out`, which is its rows of a bitmap.
fn find_in_band(picture: Picture, survey: Survey, band: Band, edit out: [u8]) -> Undecided {
  var undecided = Undecided {}, edges = Bitmap.for_band(picture.width, band)
  var tile = Tile(band.bottom - band.top + 2 * (strips.margin + 2))
  var finder = Finder(), thinner = Thinner(), strip = Strip {}

  for left in 0..picture.width by tile_width {
    lively = [0, 1].map(half => survey.lively_band(left / cell_width + half, band))
    smoothed = band_to_smooth(lively[0], lively[1], picture.height) else continue
    tile.smooth(picture, left, smoothed)

    for half in 0..2 {
      strip.move_to(left + half * cell_width, lively[half] else continue, picture.height)
      levels = tile.levels()[(strip.top - 1 - smoothed.top) * pitch + half * cell_width..]
      finder.fill(edit strip, levels, picture, survey.thresholds)
      thinner.thin_strip(edit strip)
      add_strip(strip, edit edges, edit undecided)
    }
  }

  elbows = thinning.thin_band(edit edges, band, take undecided.elbows)
  weak = hysteresis.drop_in_band(edit edges, band, undecided.weak, elbows.map(elbow => elbow.index))
  out.copy_from(edges.rows(band))
  Undecided { elbows, weak }
}

// Returns the levels that a tile's two strips need. The crests and the gradient each look a row
// beyond the strips' margins.
fn band_to_smooth(first: Band?, second: Band?, height: Int) -> Band? {
  a = try (first else second)
  b = second else a
  both = Band { top: min(a.top, b.top), bottom: max(a.bottom, b.bottom) }
  band = both.widened(strips.margin, height)
  Band { top: band.top - 2, bottom: band.bottom + 2 }
}

simd fn add_strip(strip: Strip, edit edges: Bitmap, edit undecided: Undecided) {
  thinning.list_elbows(strip, edges, edit undecided.elbows)
  strip.each_own(
    i => strip.crests.row(i) & ~strip.strong.row(i),
    (i, bit) => { undecided.weak.push(edges.index_of(strip.point(i, bit))) },
  )

  strip.add_to(edit edges)
}
