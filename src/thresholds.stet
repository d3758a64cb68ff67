// Chooses the thresholds from three statistics: how noisy the picture is, how strong the gradient
// of its background is, and where its strengths split into a low group and a high one.
// If the picture has shading, they're raised to clear the steepest that's gentle.
// All of this comes from differences between pixels, so overall brightness can't affect them.
//
// A caller may give the faintest step that's wanted, which replaces the background and the split.

import ./gradient { max_gentle_strength }
import ./noise { Readings }

// A crest is strong if its strength is at least `strong`, and otherwise weak if it's at least
// `weak`. A clean step of one gray level has a strength of 40.
pub data Thresholds { weak: Int, strong: Int }

// The height of a step, in gray levels.
pub type Contrast = Int where 1 <= it <= 255

// Rounding to whole gray levels turns smooth shading into steps of one level. A strong crest has
// to stand out by more than those do.
const min_margin = 64

// The least margin above gentle shading. With much less, the flank of a part's edge adds enough to
// the shading to make stray crests. With much more, a slanted step of 8 levels isn't strong.
const min_shading_margin = 112

// Strengths are rounded down to a multiple of this before they're counted.
pub const bin_size = 16
pub const bin_count = gradient.max_strength / bin_size + 1

// `counts` has the number of strengths in each bin.
pub fn for_picture(counts: [Int], readings: Readings, faintest: Contrast?) -> Thresholds {
  claim 0 < result.weak < result.strong
  claim if faintest is some(step) { result.go_by(step) }
  claim if readings.has_step_of_one { result.weak > max_gentle_strength }

  is_shaded = noise.counts_as_shaded(readings)
  if faintest is some(step) {
    for_faintest(step, noise.camera_margin(readings), is_shaded)
  } else {
    of(counts, noise.margin(readings), is_shaded)
  }
}

// `noise_margin` is how far a strong crest has to stand above the background to clear the noise.
fn of(counts: [Int], noise_margin: Int, is_shaded: Bool) -> Thresholds {
  claim 0 < result.weak < result.strong
  claim if is_shaded { result.weak > max_gentle_strength }
  claim result.strong >= noise_margin + (if is_shaded { max_gentle_strength } else { 0 })

  choose(lower_quartile(counts), max(min_margin, noise_margin), otsu_split(counts), is_shaded)
}

fn choose(background: Size, margin: Size, split: Size, is_shaded: Bool) -> Thresholds {
  require margin >= min_margin

  // Neither the background nor its noise counts as strong, and the background isn't even weak.
  claim background < result.weak < result.strong and result.strong >= background + margin

  // The same goes for gentle shading, however even the rest of the picture is.
  claim if is_shaded {
    result.weak > max_gentle_strength and result.strong >= max_gentle_strength + margin
  }

  // However low the background is, the weak threshold has its share of the margin.
  claim result.weak >= least_thresholds(margin, is_shaded).weak

  least = least_thresholds(margin, is_shaded)
  strong = max(split, background + margin)
  Thresholds { weak: max((background + strong) / 2, least.weak), strong: max(strong, least.strong) }
}

// A sharp step has a strength of 37 to 43 for each gray level, depending on its angle. So a step of
// the height that's wanted is always strong, and one of two thirds of that never is.
const strong_per_level = 32

// An outline is followed until it has faded to about two fifths of that height.
const weak_per_level = 16

// Returns the thresholds for the faintest step that's wanted, unless shading or noise needs higher.
fn for_faintest(faintest: Contrast, noise_margin: Int, is_shaded: Bool) -> Thresholds {
  claim 0 < result.weak < result.strong
  claim if noise_margin <= 896 { result.go_by(faintest) }

  // No number lets in shading or noise.
  claim if is_shaded { result.weak > max_gentle_strength }
  claim result.strong >= noise_margin + (if is_shaded { max_gentle_strength } else { 0 })

  // At 37 to 43 for each level, two thirds of the step is never strong, and a quarter isn't even
  // weak. Without noise the whole step is strong, unless it's as faint as shading.
  claim 3 * result.strong > 2 * 43 * faintest and 4 * result.weak > 43 * faintest
  claim if noise_margin <= 0 and faintest >= (if is_shaded { 8 } else { 2 }) {
    result.strong <= 37 * faintest
  }

  least = least_thresholds(max(min_margin, noise_margin), is_shaded)
  Thresholds {
    weak: max(weak_per_level * faintest, least.weak),
    strong: max(strong_per_level * faintest, least.strong),
  }
}

// Whether these are the thresholds that a number asks for, or are raised no higher than noise of
// deviation 10 needs. So from 39 up, the picture makes no difference.
//
// That noise has a margin of 896, and gentle shading a strength of up to 176. So the strong
// threshold goes up to 176 + 896 = 1072, and the weak one to 176 + 896 / 2 = 624, which is 16
// times 39. These are README.md's numbers, spelled out so that a slip in any of the constants fails
// the proof.
pub spec fn Thresholds.go_by(self, faintest: Int) -> Bool {
  16 * faintest <= @weak <= max(16 * faintest, 624)
    and 32 * faintest <= @strong <= max(32 * faintest, 1072)
}

// A larger number never gives lower thresholds, with any margin that `noise.camera_margin` gives.
pub proof fn larger_is_never_lower(small: Contrast, large: Contrast, margin: Int, is_shaded: Bool) {
  require small <= large, margin <= 896
  claim for_faintest(small, margin, is_shaded).weak <= for_faintest(large, margin, is_shaded).weak
  claim for_faintest(small, margin, is_shaded).strong
    <= for_faintest(large, margin, is_shaded).strong
}

// Uneven light is level in some places and steep in others, so the background that's measured
// doesn't say how steep it gets. The thresholds have to clear the steepest that it could be.
fn least_thresholds(margin: Size, is_shaded: Bool) -> Thresholds {
  if not is_shaded { return Thresholds { weak: margin / 2, strong: margin } }
  above = max(min_shading_margin, margin)
  Thresholds { weak: max_gentle_strength + above / 2, strong: max_gentle_strength + above }
}

// Returns the strength that's a quarter of the way up, or 0 if none was counted.
fn lower_quartile(counts: [Int]) -> Int {
  var rank = counts.sum() / 4
  for bin, count in counts {
    if rank < count { return bin * bin_size }
    rank -= count
  }

  0
}

// Otsu's method splits the strengths into the two groups with the most variance between them.
// Returns the strength halfway between their means, or 0 if there's only one group.
fn otsu_split(counts: [Int]) -> Int {
  var high_count = counts.sum(), high_sum = 0
  for bin, count in counts { high_sum += count * bin * bin_size }

  var low_count = 0, low_sum = 0, best_score = i128(0), split = 0
  for bin, count in counts {
    if count == high_count { break }
    if count == 0 { continue }
    sum = count * bin * bin_size
    (low_count, low_sum) = (low_count + count, low_sum + sum)
    (high_count, high_sum) = (high_count - count, high_sum - sum)

    (low_mean, high_mean) = (low_sum / low_count, high_sum / high_count)
    score = i128(low_count) * high_count * (high_mean - low_mean).pow(2)
    if score > best_score { (best_score, split) = (score, (low_mean + high_mean) / 2) }
  }

  split
}
