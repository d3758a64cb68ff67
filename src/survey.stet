// The first trip through the picture gathers all that the thresholds depend on. It also notes where
// the gradient could be strong, so that the second trip, for the crests, can skip the rest.

part proofs/survey

import masks
import parallel
import ./bands { Band }
import ./gradient { Slope, Slopes, Sobel }
import ./grain { Grain }
import ./model
import ./noise { Readings }
import ./pictures { Picture, Point }
import ./roughness
import ./shading
import ./thresholds { Contrast, Thresholds, bin_count, bin_size }
import ./tiles { Level, Patch, Tile, cell_width, lane_numbers, lanes, pitch }

// The picture is judged in cells, which are half a tile wide and this many rows high.
pub const cell_height = 16

pub type Survey {
  pub readonly thresholds: Thresholds,
  // For each cell, in reading order, a strength that none of its pixels exceeds.
  ceilings: List<u16>,
  cells_per_row: Int,
}

// Whether the survey has a true ceiling for each of the picture's cells.
pub spec fn Survey.is_of(self, picture: Picture) -> Bool {
  @cells_per_row == cells_across(picture)
    and @ceilings.size == @cells_per_row * picture.height.ceil_div(cell_height)
    and are_ceilings(@ceilings, picture, 0)
}

spec fn cells_across(picture: Picture) -> Int { picture.width.ceil_div(cell_width) }

// Whether these are the ceilings of the cells from number `first` on.
spec fn are_ceilings(ceilings: [u16], picture: Picture, first: Int) -> Bool {
  every i, ceiling in ceilings { is_ceiling_of(picture, first + i, ceiling) }
}

spec fn is_ceiling_of(picture: Picture, cell: Int, ceiling: Int) -> Bool {
  opaque

  across = cells_across(picture)
  across > 0
    and is_ceiling(picture, cell % across * cell_width, cell / across * cell_height, ceiling)
}

// No pixel of the cell is stronger than its ceiling. Yet that's 0 in a flat picture, and at most
// 176 in gentle shading.
spec fn is_ceiling(picture: Picture, left: Int, top: Int, ceiling: Int) -> Bool {
  cell_is_within(picture, left, top, ceiling) and ceiling <= 176 * model.step_limit(picture)
}

pub fn Survey.new(picture: Picture, band_size: Int, faintest: Contrast? = none) -> Survey {
  claim result.is_of(picture)
  claim 0 < result.thresholds.weak < result.thresholds.strong
  claim if faintest is some(step) { result.thresholds.go_by(step) }

  // Shading is noticed wherever it is, and then the steepest that's gentle isn't even weak.
  claim if model.is_shaded(picture) { result.thresholds.weak > 176 }

  height = if picture.is_empty() { 0 } else { picture.height }
  all_bands = bands.of_size(band_size.round_up(cell_height), height)
  parts = parallel.map(all_bands, band => survey_band(picture, band))

  var counts = List.filled(parts.map(part => part.counts.size).max() else 0, 0)
  var ceilings = List<u16>()
  for i, part in parts {
    invariant ceilings.size
      == cells_across(picture)
        * (if i < all_bands.size { all_bands[i].top } else { height }).ceil_div(cell_height)

    prove has_whole_cells(picture, all_bands[i])
    for bin, count in part.counts { counts[bin] += count }
    ceilings.extend(part.ceilings)
  }

  prove every y in 0..height {
    if picture.is_shaded_row(y) { parts[y / band_size.round_up(cell_height)].has_step_of_one }
  }

  readings = Readings {
    picture,
    bands: all_bands,
    median_roughness: roughness.median(parts.map(part => part.roughness[..])),
    grain: Grain.sum(parts.map(part => part.grain)),
    has_step_of_one: parts.any(part => part.has_step_of_one),
  }

  Survey {
    thresholds: thresholds.for_picture(counts, readings, faintest),
    ceilings,
    cells_per_row: picture.width.ceil_div(cell_width),
  }
}

// Whether any pixel could be strong. Noise lifts a few ceilings that high though no pixel is, so
// those cells are measured exactly. That saves an empty picture its second trip.
pub simd fn Survey.may_have_edges(self, picture: Picture) -> Bool {
  // Stopping never loses a strong pixel.
  claim if @is_of(picture) and not result {
    every y in 0..picture.height {
      every x in 0..picture.width { model.strength(picture, x, y) < @thresholds.strong }
    }
  }

  // A flat picture always stops, and so does gentle shading.
  claim if @is_of(picture) and 176 * model.step_limit(picture) < @thresholds.strong { not result }

  proof {
    if @is_of(picture) { cells_cover_picture(self, picture) }
  }

  (highest, strong) = (Int(@ceilings.max() else 0), @thresholds.strong)
  if highest < strong { return false }
  if highest >= 2 * strong { return true }

  var doubtful = List<Int>()
  for cell, ceiling in @ceilings {
    invariant every earlier in 0..cell { @ceilings[earlier] < strong or doubtful.has(earlier) }

    if ceiling >= strong { doubtful.push(cell) }
  }

  found = parallel.find_where(doubtful, cell => @has_strong_pixel(picture, cell))

  found is not none
}

fn Survey.has_strong_pixel(self, picture: Picture, cell: Int) -> Bool {
  require @cells_per_row == picture.width.ceil_div(cell_width)
  require 0 <= cell < @cells_per_row * picture.height.ceil_div(cell_height)
  claim never panics
  claim terminates
  claim result or has_nothing_strong(self, picture, cell)

  peak_of_cell(picture, cell % @cells_per_row * cell_width, cell / @cells_per_row * cell_height)
    >= @thresholds.strong
}

// Whether no pixel is stronger than `limit` in the cell with this first column and row.
spec fn cell_is_within(picture: Picture, left: Int, top: Int, limit: Int) -> Bool {
  opaque

  every y in top..min(top + cell_height, picture.height) {
    row_is_within(picture, left, min(left + cell_width, picture.width), y, limit)
  }
}

spec fn row_is_within(picture: Picture, left: Int, right: Int, y: Int, limit: Int) -> Bool {
  every x in left..right { model.strength(picture, x, y) <= limit }
}

// Returns the highest strength in the cell with this first column and row.
simd fn peak_of_cell(picture: Picture, left: Int, top: Int) -> Int {
  require 0 <= left < picture.width, 0 <= top < picture.height
  claim never panics
  claim terminates
  claim cell_is_within(picture, left, top, result)

  (width, height) = (min(cell_width, picture.width - left), min(cell_height, picture.height - top))
  var tile = Tile(height + 2), peak: u16 = 0
  tile.smooth(picture, left, Band { top: top - 1, bottom: top + height + 1 })
  spec whole = tiles.patch_of(picture, left, top - 1, top + height + 1)
  for start in 0..width by lanes {
    levels = tile.levels()[tiles.level_margin - 1 + start..]
    spec patch = whole.skip(tiles.level_margin - 1 + start, 0)
    proof tiles.slice_has_rest(whole, tile.levels(), tiles.level_margin - 1 + start, 0, levels)
    var sobel = Sobel(levels)
    for y in 0..height {
      invariant sobel.is_above(patch.skip(0, y + 2))
      invariant every j in top..top + height {
        row_is_within(
          picture,
          left,
          left + min(if j < top + y { start + lanes } else { start }, width),
          j,
          peak,
        )
      }

      row = levels[(y + 2) * pitch..]
      proof tiles.slice_has_rest(patch, levels, 0, y + 2, row)
      slopes = sobel.next(row)
      spec before = peak
      for k in 0..lanes {
        invariant peak >= before
          and row_is_within(picture, left, left + min(start + k, width), top + y, peak)

        strength = gradient.length(slopes.long(k), slopes.short(k))
        prove if start + k < width {
          strength == model.strength(picture, left + start + k, top + y)
        }

        peak = max(peak, if lane_numbers[k] < u16(width - start) { strength } else { 0 })
      }
    }
  }

  peak
}

// Measures one pixel again, for a stage that comes after the strengths have been dropped.
pub simd fn Survey.is_strong(self, picture: Picture, point: Point) -> Bool {
  require picture.has(point)
  claim result == (model.strength(picture, point.x, point.y) >= @thresholds.strong)

  (x, y) = (Int(point.x), Int(point.y))
  var tile = Tile(3)
  tile.smooth(picture, x, Band { top: y - 1, bottom: y + 2 })
  spec whole = tiles.patch_of(picture, x, y - 1, y + 2)

  levels = tile.levels()[tiles.level_margin - 1..]
  proof tiles.slice_has_rest(whole, tile.levels(), tiles.level_margin - 1, 0, levels)
  var sobel = Sobel(levels)
  row = levels[2 * pitch..]
  slopes = sobel.next(row)
  gradient.length(slopes.long(0), slopes.short(0)) >= @thresholds.strong
}

// Narrows a band to the rows that could have a weak or strong pixel in one column of cells.
pub fn Survey.lively_band(self, column: Int, band: Band) -> Band? {
  claim if result is some(kept) and 0 <= band.top < band.bottom {
    band.top <= kept.top < kept.bottom <= band.bottom
  }

  // Each row that's left out is in a cell whose ceiling isn't even weak.
  claim if 0 <= column < @cells_per_row and band.top >= 0 {
    every y in band.top..band.bottom {
      @is_calm(column, y / cell_height) or (result is some(kept) and kept.top <= y < kept.bottom)
    }
  }

  if column >= @cells_per_row { return none }
  var first: Int? = none, last = 0
  for row in band.top / cell_height..band.bottom.ceil_div(cell_height) {
    invariant if first is some(start) { band.top / cell_height <= start <= last < row }
    invariant every earlier in band.top / cell_height..row {
      @is_calm(column, earlier) or (first is some(start) and start <= earlier <= last)
    }

    if @ceilings[row * @cells_per_row + column] < @thresholds.weak { continue }
    (first, last) = (first else row, row)
  }

  Band {
    top: max(band.top, (try first) * cell_height),
    bottom: min(band.bottom, (last + 1) * cell_height),
  }
}

pub spec fn Survey.is_calm(self, column: Int, row: Int) -> Bool {
  opaque

  @ceilings.get(row * @cells_per_row + column) is some(ceiling) and ceiling < @thresholds.weak
}

// The second trip never skips a pixel that's weak or strong.
pub proof fn lively_band_misses_nothing(
  survey: Survey,
  picture: Picture,
  band: Band,
  x: Size,
  y: Size,
) {
  require survey.is_of(picture),
    x < picture.width,
    0 <= band.top <= y < band.bottom <= picture.height
  require model.strength(picture, x, y) >= survey.thresholds.weak
  claim if survey.lively_band(x / cell_width, band) returns lively {
    lively is some(kept) and kept.top <= y < kept.bottom
  }

  pixel_has_cell(survey, picture, x, y)
}

type BandSurvey {
  counts: List<Int>,
  ceilings: List<u16>,
  roughness: List<u16>,
  grain: Grain,
  has_step_of_one: Bool,
}

fn survey_band(picture: Picture, band: Band) -> BandSurvey {
  require band.top <= band.bottom
  claim result.has_step_of_one == any y in band.top..band.bottom { picture.is_shaded_row(y) }
  claim if has_whole_cells(picture, band) {
    first = cells_across(picture) * band.top.ceil_div(cell_height)
    first + result.ceilings.size == cells_across(picture) * band.bottom.ceil_div(cell_height)
      and are_ceilings(result.ceilings, picture, first)
  }

  row_count = (band.bottom - band.top).round_up(2)
  cells_per_row = picture.width.ceil_div(cell_width)
  var ceilings = List.filled(cells_per_row * row_count.ceil_div(cell_height), u16(0))
  var tile = Tile(row_count + 2), histogram = Histogram()

  for column in 0..cells_per_row {
    spec whole =
      tiles.patch_of(picture, column / 2 * tiles.tile_width, band.top - 1, band.top + row_count + 1)

    invariant if column % 2 == 1 { tile.has(whole) }
    invariant if has_whole_cells(picture, band) {
      are_columns_done(ceilings, picture, band.top, column)
    }

    left = column * cell_width
    if column % 2 == 0 {
      tile.smooth(picture, left, Band { top: band.top - 1, bottom: band.top + row_count + 1 })
    }

    start = column % 2 * cell_width + tiles.level_margin - 1
    levels = tile.levels()[start..]
    spec before = ceilings
    survey_column(
      levels,
      u16(min(cell_width, picture.width - left)),
      row_count,
      edit histogram,
      edit ceilings[column..],
      cells_per_row,
      proof_only(whole.skip(start, 0)),
    )

    prove if has_whole_cells(picture, band) {
      are_columns_done(ceilings, picture, band.top, column + 1)
    } by {
      column_is_done(before, ceilings, whole.skip(start, 0), band, column)
    }
  }

  prove if has_whole_cells(picture, band) {
    are_ceilings(ceilings, picture, cells_per_row * band.top.ceil_div(cell_height))
  } by {
    band_is_done(ceilings, picture, band.top)
  }

  BandSurvey {
    counts: histogram.counts(),
    ceilings,
    roughness: roughness.of_runs(picture, band),
    grain: Grain(picture, band),
    has_step_of_one: shading.has_step_of_one(picture, band),
  }
}

// Strengths are so smooth that counting every other row and column is enough. A cell's rows are two
// vectors wide, and the second starts on an odd column, so their samples are in different lanes.
const second_start = lanes - 1

inline fn sampled_column(lane: u16) -> u16 { lane + lane % 2 * second_start }

// Counts the strengths in a column of cells, and writes each one's ceiling. `levels` starts a pixel
// above and to the left of it.
simd fn survey_column(
  levels: [Level],
  width: u16,
  row_count: Int,
  edit histogram: Histogram,
  edit ceilings: [u16],
  cells_per_row: Int,
  patch: ProofOnly<Patch>,
) {
  proved require patch.is_in(levels) and is_column(patch, width) and cells_per_row > 0
  proved require row_count >= 0 and row_count % 2 == 0 and patch.bottom == patch.top + row_count + 2
  claim are_written(old ceilings, ceilings, cells_per_row, patch, row_count)

  proof tiles.slice_has_rest(
    patch,
    levels,
    second_start,
    0,
    levels[min(second_start, levels.size)..],
  )
  var first = Sobel(levels), second = Sobel(levels[second_start..])
  var samples = [Bin(0); cell_samples]
  for top in 0..row_count by cell_height {
    invariant top % cell_height == 0
      and are_written(old ceilings, ceilings, cells_per_row, patch, top)

    var first_peaks = [Slope(0); lanes], second_peaks = [Slope(0); lanes]
    pair_count = min(cell_height, row_count - top) / 2
    for pair in 0..pair_count {
      spec done = top + 2 * pair

      invariant are_ready(first, second, patch, done)
      invariant every k in 0..lanes {
        are_peaks(first_peaks[k], second_peaks[k], patch, k, top, done)
      }

      rows = levels[(top + 2 * pair + 2) * pitch..][..pitch + 2 * lanes + 1]
      proof rows_are_in(patch, levels, done + 2, rows)
      (a, b) = (first.next(rows), second.next(rows[second_start..]))
      (c, d) = (first.next(rows[pitch..]), second.next(rows[pitch + second_start..]))

      // These are the slopes of the pair's second row, which counts for the peaks but isn't
      // sampled.
      prove c.are_above(patch.skip(0, done + 3)) and d.are_above(patch.skip(second_start, done + 3))
      for k in 0..lanes {
        invariant every j in 0..k {
          are_peaks(first_peaks[j], second_peaks[j], patch, j, top, done + 2)
        }

        proof peak_grows(first_peaks[k], a, c, patch, 0, k, top, done)
        proof peak_grows(second_peaks[k], b, d, patch, second_start, k, top, done)
        (first_long, second_long) = (a.long(k), b.long(k))
        first_peaks[k] = max(first_peaks[k], max(first_long, c.long(k)))
        second_peaks[k] = max(second_peaks[k], max(second_long, d.long(k)))

        is_first = (lane_numbers[k] & 1) == 0
        long = if is_first { first_long } else { second_long }
        short = if is_first { a.short(k) } else { b.short(k) }
        bin = gradient.length(long, short) / bin_size
        samples[pair * lanes + k] = if sampled_column(lane_numbers[k]) < width {
          bin
        } else {
          no_bin
        }
      }
    }

    spec bottom = top + 2 * pair_count
    var peak = Slope(0)
    for k in 0..lanes {
      invariant peak <= 128 * model.step_limit(patch.picture)
      invariant every x in 0..width {
        if x < k or second_start <= x < second_start + k {
          slopes_are_within(patch, x, top, bottom, peak)
        }
      }

      prove lane_numbers[k] == k
      peak = max(
        peak,
        max(
          if lane_numbers[k] < width { first_peaks[k] } else { 0 },
          if lane_numbers[k] + second_start < width { second_peaks[k] } else { 0 },
        ),
      )
    }

    ceiling = gradient.length(peak, peak)
    proof peak_gives_ceiling(patch, width, top, peak)
    spec before = ceilings
    ceilings[top / cell_height * cells_per_row] = ceiling
    proof one_more_is_written(old ceilings, before, ceilings, cells_per_row, patch, top)
    histogram.highest = max(histogram.highest, ceiling / bin_size)
    if ceiling / bin_size < low_bins {
      samples[pair_count * lanes..].fill(no_bin)
      histogram.add_low(samples, pair_count * Int(width).ceil_div(2))
    } else {
      histogram.add_each(samples[..pair_count * lanes])
    }
  }
}

// A lane that has no sample gets `no_bin`.
type Bin = u16 where it <= no_bin

const no_bin = bin_count
const cell_samples = lanes * cell_height / 2

// Neighboring samples mostly fall in the same bin, so each bin has several tallies that they take
// in turn. With just one, every count would wait for the one before it.
const tally_count = 4

// A cell whose samples are all under this bin is counted a bin at a time, with vectors.
const low_bins = 48

// No sample is above the bin `highest`.
type Histogram { tallies: List<[Int; tally_count]>, highest: Bin }

fn Histogram.new() -> Histogram {
  Histogram { tallies: List.filled(no_bin + 1, [0; tally_count]), highest: 0 }
}

// Counts rows of samples one by one, skipping the lanes that are beyond every cell.
inline fn Histogram.add_each(edit self, samples: [Bin]) {
  edit tallies = @tallies[..no_bin + 1]
  for i in 0..samples.size / lanes {
    row = samples[i * lanes..][..lanes]
    for k in 0..lanes {
      if sampled_column(u16(k)) < cell_width { tallies[row[k]][k % tally_count] += 1 }
    }
  }
}

// Counts a cell's `count` samples, which are all under `low_bins`.
inline fn Histogram.add_low(edit self, samples: [Bin; cell_samples], count: Int) {
  edit tallies = @tallies[..low_bins]
  var bytes = [u8(0); cell_samples]
  for k in 0..cell_samples { bytes[k] = u8(min(samples[k], 255)) }

  var counted = 0
  for bin in 0..low_bins {
    var found = 0
    for at in 0..cell_samples by 64 {
      found += masks.bitmask_x64(k => bytes[at + k] == u8(bin)).count_ones()
    }

    tallies[bin][0] += found
    counted += found
    if counted == count { return }
  }
}

fn Histogram.counts(self) -> List<Int> { @tallies[..=@highest].map(tallies => tallies.sum()) }
