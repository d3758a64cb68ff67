// Runs the package's own stages on a sketch, with the seams wherever a test wants them.

import ../src/bands { Band }
import ../src/bitmap { Bitmap }
import ../src/bridging
import ../src/strips { Strip, strip_pitch }
import ../src/thinning { Elbow, Thinner }
import ../src/tiles
import ../src/trimming
import ./plain { Grid }
import ./sketches

// Returns a strip of a sketch, as if the sketch began `indent` pixels into the picture.
pub fn strip_of(sketch: Grid, indent: Int, left: Int, band: Band) -> Strip {
  var strip = Strip {}
  strip.move_to(left, band, sketch.height)
  for (x, y) in sketch.pixels() {
    (i, bit) = (y - strip.top, indent + x - left + strips.first_own_bit)
    if not (0 < i < strip.row_count - 1 and 0 < bit < 63) { continue }
    strip.strengths[i * strip_pitch + bit] = u16(sketch.at(x, y))
    strip.crests.set_row(i, strip.crests.row(i) | (1 << bit))
  }

  strip
}

// Takes a sketch through every stage of thinning.
pub fn thinned(sketch: Grid, indent: Int, band_size: Int) -> Grid {
  var kept = Bitmap(indent + sketch.width, sketch.height), waiting = List<Elbow>()
  var thinner = Thinner()
  for band in bands.of_size(band_size, sketch.height) {
    var edges = Bitmap.for_band(kept.width, band), elbows = List<Elbow>()
    for left in 0..kept.width by tiles.cell_width {
      var strip = strip_of(sketch, indent, left, band)
      thinner.thin_strip(edit strip)
      thinning.list_elbows(strip, edges, edit elbows)
      strip.add_to(edit edges)
    }

    waiting.append(thinning.thin_band(edit edges, band, elbows))
    kept.rows(band).copy_from(edges.rows(band))
  }

  thinning.thin(edit kept, waiting)
  Grid(sketch.width, sketch.height, (x, y) => {
    if kept.has(kept.row_start(y) + indent + x) { sketch.at(x, y) } else { 0 }
  })
}

pub fn trimmed(sketch: Grid, strong: Int, band_size: Int) -> Grid {
  var edges = sketches.bitmap_of(sketch)
  all_bands = bands.of_size(band_size, sketch.height)
  trimming.trim_hairs(edit edges, all_bands, point => sketch.at(point.x, point.y) >= strong)
  sketches.keep_only(sketch, edges)
}

// Returns the sketch with a 1 for each bridge.
pub fn bridged(sketch: Grid, band_size: Int) -> Grid {
  var edges = sketches.bitmap_of(sketch)
  var reported = copy sketch
  all_bands = bands.of_size(band_size, sketch.height)
  bridging.bridge_gaps(edit edges, all_bands, point => reported.set(point.x, point.y, 1))

  filled = Grid(sketch.width, sketch.height, (x, y) => max(sketch.at(x, y), 1))
  if sketches.keep_only(filled, edges) != reported {
    panic("other bridges were reported than built")
  }

  reported
}
