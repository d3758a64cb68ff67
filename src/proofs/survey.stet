// Why the peaks that `survey_column` keeps for each lane make a ceiling for each cell.

part of survey

// Whether the band starts and ends where a row of cells does.
spec fn has_whole_cells(picture: Picture, band: Band) -> Bool {
  band.top >= 0
    and band.top % cell_height == 0
    and (band.bottom % cell_height == 0 or band.bottom == picture.height)
}

// Whether the patch is for a column of cells that's `width` pixels wide. It starts a pixel above
// and to the left, and what follows counts rows and columns from the first cell's corner.
spec fn is_column(patch: Patch, width: Int) -> Bool {
  patch.left >= -1
    and width == min(cell_width, patch.picture.width - (patch.left + 1))
    and cell_width + 2 <= patch.right - patch.left <= pitch
}

// Whether the next slopes that both will give are those of `row`.
spec fn are_ready(first: Sobel, second: Sobel, patch: Patch, row: Int) -> Bool {
  first.is_above(patch.skip(0, row + 2)) and second.is_above(patch.skip(second_start, row + 2))
}

proof fn rows_are_in(patch: Patch, levels: [Level], row: Int, rows: [Level]) {
  require patch.is_in(levels), patch.right - patch.left <= pitch, row >= 0
  require rows.size >= pitch + second_start, row * pitch + rows.size <= levels.size
  require rows == levels[row * pitch..][..rows.size]
  claim patch.skip(0, row).is_in(rows)
  claim patch.skip(second_start, row).is_in(rows[second_start..])
  claim patch.skip(0, row + 1).is_in(rows[pitch..])
  claim patch.skip(second_start, row + 1).is_in(rows[pitch + second_start..])
}

spec fn slope_at(patch: Patch, column: Int, row: Int) -> Int {
  opaque

  model.slope(patch.picture, patch.left + 1 + column, patch.top + 1 + row)
}

spec fn slopes_are_within(patch: Patch, column: Int, top: Int, bottom: Int, peak: Int) -> Bool {
  every row in top..bottom { slope_at(patch, column, row) <= peak }
}

// A column that's outside the cell or the picture may have any peak.
spec fn is_peak(peak: Int, patch: Patch, column: Int, top: Int, bottom: Int) -> Bool {
  opaque

  column >= min(cell_width, patch.picture.width - (patch.left + 1))
    or (slopes_are_within(patch, column, top, bottom, peak)
      and peak <= 128 * model.step_limit(patch.picture))
}

spec fn are_peaks(first: Int, second: Int, patch: Patch, k: Int, top: Int, bottom: Int) -> Bool {
  is_peak(first, patch, k, top, bottom) and is_peak(second, patch, second_start + k, top, bottom)
}

proof fn peak_grows(
  peak: Int,
  upper: Slopes,
  lower: Slopes,
  patch: Patch,
  start: Int,
  k: Int,
  top: Int,
  row: Int,
) {
  require 0 <= k < lanes, start >= 0, patch.left >= -1, patch.right - patch.left >= cell_width + 2
  require upper.are_above(patch.skip(start, row + 2)), lower.are_above(patch.skip(start, row + 3))
  require is_peak(peak, patch, start + k, top, row)
  claim is_peak(max(peak, max(upper.long(k), lower.long(k))), patch, start + k, top, row + 2)

  (x, y) = (patch.left + 1 + start + k, patch.top + 1 + row)
  if start + k < cell_width and x < patch.picture.width {
    model.steps_limit_strength(patch.picture, model.step_limit(patch.picture), x, y)
    model.steps_limit_strength(patch.picture, model.step_limit(patch.picture), x, y + 1)
  }
}

// A cell that the patch cuts short of the picture's end may have any ceiling.
spec fn is_ceiling_in(patch: Patch, top: Int, ceiling: Int) -> Bool {
  opaque

  patch.bottom - 1 < min(patch.top + 1 + top + cell_height, patch.picture.height)
    or is_ceiling(patch.picture, patch.left + 1, patch.top + 1 + top, ceiling)
}

// A gradient is longest when both of its slopes are at the peak.
proof fn peak_gives_ceiling(patch: Patch, width: Int, top: Int, peak: Slope) {
  require is_column(patch, width), peak <= 128 * model.step_limit(patch.picture)
  require every x in 0..width {
    slopes_are_within(patch, x, top, min(top + cell_height, patch.bottom - patch.top - 2), peak)
  }

  claim is_ceiling_in(patch, top, gradient.length(peak, peak))
}

// Whether the cells above row `end` have been given their ceilings, `step` apart, and nothing else
// has changed.
spec fn are_written(before: [u16], after: [u16], step: Int, patch: Patch, end: Int) -> Bool {
  step > 0 and after.size == before.size and every at, ceiling in after {
    top = at / step * cell_height
    if at % step == 0 and top < end {
      is_ceiling_in(patch, top, ceiling)
    } else {
      ceiling == before[at]
    }
  }
}

proof fn one_more_is_written(
  start: [u16],
  before: [u16],
  after: [u16],
  step: Int,
  patch: Patch,
  top: Int,
) {
  spec written = top / cell_height * step

  require top >= 0, top % cell_height == 0, are_written(start, before, step, patch, top)
  require 0 <= written < after.size,
    after.size == before.size,
    is_ceiling_in(patch, top, after[written])
  require every at, ceiling in after { at == written or ceiling == before[at] }

  claim are_written(start, after, step, patch, top + cell_height)
}

// Whether a band has the ceilings of its columns before `end`.
spec fn are_columns_done(ceilings: [u16], picture: Picture, top: Int, end: Int) -> Bool {
  opaque

  every at, ceiling in ceilings { is_done(picture, top, end, at, ceiling) }
}

spec fn is_done(picture: Picture, top: Int, end: Int, at: Int, ceiling: Int) -> Bool {
  across = cells_across(picture)
  across > 0
    and (at % across >= end
      or is_ceiling(picture, at % across * cell_width, top + at / across * cell_height, ceiling))
}

proof fn column_is_done(before: [u16], after: [u16], patch: Patch, band: Band, column: Int) {
  spec across = cells_across(patch.picture)
  spec row_count = patch.bottom - patch.top - 2

  require has_whole_cells(patch.picture, band),
    row_count == 2 * (band.bottom - band.top).ceil_div(2)
  require patch.left + 1 == column * cell_width, patch.top + 1 == band.top, 0 <= column < across
  require column <= after.size,
    after.size == before.size,
    after.size == across * row_count.ceil_div(cell_height)
  require are_columns_done(before, patch.picture, band.top, column),
    after[..column] == before[..column]
  require are_written(before[column..], after[column..], across, patch, row_count)

  claim are_columns_done(after, patch.picture, band.top, column + 1)

  prove every at, ceiling in after { is_done(patch.picture, band.top, column + 1, at, ceiling) }
}

proof fn band_is_done(ceilings: [u16], picture: Picture, top: Int) {
  spec across = cells_across(picture)
  spec first = across * top.ceil_div(cell_height)

  require top >= 0, top % cell_height == 0, are_columns_done(ceilings, picture, top, across)

  claim are_ceilings(ceilings, picture, first)
}

proof fn pixel_has_cell(survey: Survey, picture: Picture, x: Int, y: Int) {
  spec across = survey.cells_per_row
  spec cell = y / cell_height * across + x / cell_width

  require survey.is_of(picture), 0 <= x < picture.width, 0 <= y < picture.height

  claim across > 0 and cell % across == x / cell_width and cell / across == y / cell_height
  claim 0 <= cell < survey.ceilings.size and model.strength(picture, x, y) <= survey.ceilings[cell]

  prove cell < survey.ceilings.size
}

spec fn has_nothing_strong(survey: Survey, picture: Picture, cell: Int) -> Bool {
  opaque

  across = survey.cells_per_row
  across > 0
    and cell_is_within(
      picture,
      cell % across * cell_width,
      cell / across * cell_height,
      survey.thresholds.strong - 1,
    )
}

proof fn cells_cover_picture(survey: Survey, picture: Picture) {
  require survey.is_of(picture)
  claim every cell, ceiling in survey.ceilings {
    ceiling >= survey.thresholds.strong or has_nothing_strong(survey, picture, cell)
  }

  claim if every cell in 0..survey.ceilings.size { has_nothing_strong(survey, picture, cell) } {
    every y in 0..picture.height {
      every x in 0..picture.width { model.strength(picture, x, y) < survey.thresholds.strong }
    }
  }

  if every cell in 0..survey.ceilings.size { has_nothing_strong(survey, picture, cell) } {
    prove every y in 0..picture.height {
      every x in 0..picture.width { model.strength(picture, x, y) < survey.thresholds.strong }
    } by {
      pixel_has_cell(survey, picture, x, y)
    }
  }
}
