// Chooses the thresholds from three statistics: how noisy the picture is, how strong the gradient
// of its background is, and where its strengths split into a calm group and a sharp one.
// If the picture has shading, they're raised to clear the steepest that's gentle.
// All of this comes from differences between pixels, so overall brightness can't affect them.

import ./gradient { Strength, max_gentle_strength }
import ./pictures { Picture }

// A crest is strong if its strength is at least `strong`, and otherwise weak if it's at least
// `weak`. A clean step of one gray level has a strength of 40.
pub data Thresholds { weak: Int, strong: Int }

// Rounding to whole gray levels turns smooth shading into steps of one level. A strong crest has
// to stand out by more than those do.
const min_margin = 64

// The least margin above gentle shading. With much less, the flank of a part's edge adds enough to
// the shading to make stray crests. With much more, a slanted step of 8 levels isn't strong.
const min_shading_margin = 112

// White noise of deviation s has a mean roughness of 1.6 s, and gives each slope a deviation of
// 17.4 s. So this puts the margin at a little over five deviations.
const margin_per_roughness = 56

// Noise is measured in runs of up to this many pixels.
const run_size = 64

// Strengths are rounded down to a multiple of this before they're counted.
const bin_size = 16
const bin_count = gradient.max_strength / bin_size + 1

// Neighboring pixels mostly fall in the same bin, so each bin has several tallies that they take in
// turn. With just one, every count would wait for the one before it.
const tally_count = 4

// What's known of a picture. `margin` is how far a strong crest has to stand above the background.
pub type Survey { margin: Int, is_shaded: Bool, bins: List<[Int; tally_count]> }

pub fn Survey.new(picture: Picture) -> Survey {
  Survey {
    margin: max(min_margin, noise_margin(picture)),
    is_shaded: has_shading(picture),
    bins: List.filled(bin_count, [0; tally_count]),
  }
}

// The weak threshold will be at least this, so a weaker crest needn't be stored.
pub fn Survey.floor(self) -> u16 { u16(least_thresholds(@margin, @is_shaded).weak) }

// Counts a row's strengths. They're so smooth that every other row and column is enough.
pub fn Survey.add_row(edit self, y: Int, strengths: [Strength]) {
  if y % 2 != 0 { return }
  edit bins = @bins[..bin_count]
  whole = strengths.size.round_down(2 * tally_count)
  for x in 0..whole by 2 * tally_count {
    for turn in 0..tally_count { bins[strengths[x + 2 * turn] / bin_size][turn] += 1 }
  }

  for x in whole..strengths.size by 2 { bins[strengths[x] / bin_size][0] += 1 }
}

pub fn Survey.thresholds(self) -> Thresholds {
  counts = @bins.map(tallies => tallies.sum())
  choose(lower_quartile(counts), @margin, otsu_split(counts), @is_shaded)
}

fn choose(background: Size, margin: Size, split: Size, is_shaded: Bool) -> Thresholds {
  require margin >= min_margin

  // Neither the background nor its noise counts as strong, and the background isn't even weak.
  claim background < result.weak < result.strong and result.strong >= background + margin

  // The same goes for gentle shading, however calm the rest of the picture is.
  claim if is_shaded {
    result.weak > max_gentle_strength and result.strong >= max_gentle_strength + margin
  }

  // No crest that's needed was left out by `Survey.floor`.
  claim result.weak >= least_thresholds(margin, is_shaded).weak

  least = least_thresholds(margin, is_shaded)
  strong = max(split, background + margin)
  Thresholds { weak: max((background + strong) / 2, least.weak), strong: max(strong, least.strong) }
}

// Uneven light is level in some places and steep in others, so the background that's measured
// doesn't say how steep it gets. The thresholds have to clear the steepest that it could be.
fn least_thresholds(margin: Size, is_shaded: Bool) -> Thresholds {
  if not is_shaded { return Thresholds { weak: margin / 2, strong: margin } }
  above = max(min_shading_margin, margin)
  Thresholds { weak: max_gentle_strength + above / 2, strong: max_gentle_strength + above }
}

// Whether any two pixels that share a side differ by exactly one gray level. That's so in all
// gentle shading that isn't flat, and never in a clean step of 2 or more on an even ground.
simd fn has_shading(picture: Picture) -> Bool {
  if picture.is_empty() { return false }
  for y in 0..picture.height {
    row = picture.nearest_row(y)
    if has_step_of_one(row[..row.size - 1], row[1..]) { return true }
    if has_step_of_one(row, picture.nearest_row(y + 1)) { return true }
  }

  false
}

inline fn has_step_of_one(from: [u8], to: [u8]) -> Bool {
  require from.size == to.size

  // The loop doesn't stop early, so that it can use vectors.
  var found: u8 = 0
  for x in 0..from.size { found |= u8(max(from[x], to[x]) - min(from[x], to[x]) == 1) }
  found != 0
}

// Takes the median of the runs, so that edges and patches of texture don't pass for noise.
simd fn noise_margin(picture: Picture) -> Int {
  var margins = List<u16>()
  for y in 0..picture.height - 1 by 2 {
    upper = picture.nearest_row(y)
    lower = picture.nearest_row(y + 1)
    for start in 0..picture.width - 1 by run_size {
      size = min(run_size, picture.width - 1 - start)
      total = roughness(upper[start..start + size + 1], lower[start..start + size + 1])
      margins.push(u16(margin_per_roughness * total / size))
    }
  }

  if margins.is_empty() { return 0 }
  margins.sort_by_int(margin => margin)
  margins[(margins.size - 1) / 2]
}

// Sums |a - b - c + d| over a run's 2 by 2 squares. Even slopes and upright or level edges add 0.
inline fn roughness(upper: [u8], lower: [u8]) -> Int {
  require upper.size == lower.size, upper.size <= run_size + 1

  // Each square adds at most 510, so the total never wraps.
  var total: u16 = 0
  for x in 0..upper.size - 1 {
    twist = i16(upper[x]) - i16(upper[x + 1]) - i16(lower[x]) + i16(lower[x + 1])
    total = total +% u16(twist.abs())
  }

  total
}

// Returns the strength that's a quarter of the way up, or 0 if none was counted.
fn lower_quartile(counts: [Int]) -> Int {
  var rank = counts.sum() / 4
  for bin, count in counts {
    if rank < count { return bin * bin_size }
    rank -= count
  }

  0
}

// Otsu's method splits the strengths into the two groups with the most variance between them.
// Returns the strength halfway between their means, or 0 if there's only one group.
fn otsu_split(counts: [Int]) -> Int {
  var high_count = counts.sum(), high_sum = 0
  for bin, count in counts { high_sum += count * bin * bin_size }

  var low_count = 0, low_sum = 0, best_score = i128(0), split = 0
  for bin, count in counts {
    if count == high_count { break }
    if count == 0 { continue }
    sum = count * bin * bin_size
    (low_count, low_sum) = (low_count + count, low_sum + sum)
    (high_count, high_sum) = (high_count - count, high_sum - sum)

    (low_mean, high_mean) = (low_sum / low_count, high_sum / high_count)
    score = i128(low_count) * high_count * (high_mean - low_mean).pow(2)
    if score > best_score { (best_score, split) = (score, (low_mean + high_mean) / 2) }
  }

  split
}
