// The rule for noise. It decides on a *margin*, which is how far a strong crest has to stand above
// the background. What it goes by is measured in other files:
//
// - The median *roughness* (roughness.stet) speaks for a picture whose noise is alike all over.
// - A flat area drags that down to nothing, and so does a dark or clipped one that has less noise
//   than the rest. So the *grain* (grain.stet) counts too. That goes by how high the faint specks
//   are, rather than how many. Flat areas and edges make none, and clipping leaves them nearly as
//   high.
// - Bold texture is rough too, but leaves some of the picture as *ground* (ground.stet).
//
// Each `by_` function returns the margin that one measurement asks for, and `margin` and
// `camera_margin` choose among those.

import parallel
import ./bands { Band }
import ./grain { Grain }
import ./ground
import ./pictures { Picture }
import ./roughness

// What the survey measured. The picture and its bands are for the two measurements that take
// another trip, and so are only made if they could change the margin.
pub data Readings {
  picture: Picture,
  bands: [Band],
  median_roughness: Int,
  grain: Grain,
  has_step_of_one: Bool,
}

// The most that a camera's noise asks for: a deviation of 10 has a roughness of 16 levels. Texture
// can pass for noise, so this limits what it hides.
//
// It comes to 896. The claims here and in thresholds.stet spell that out, so that they check this
// constant instead of changing with it.
const max_camera_margin = 16 * roughness.units_per_level

// Returns the margin for a caller who gives no number for the faintest step.
pub fn margin(readings: Readings) -> Int {
  rough = by_roughness(readings)
  max(by_grain(readings), if is_texture(readings, rough) { max_camera_margin } else { rough })
}

// Returns the margin for a caller who gives a number, which only a camera's noise may overrule.
// Bold, clean marks are rough too, so roughness only counts as far as the faint specks bear it out.
pub fn camera_margin(readings: Readings) -> Int {
  claim result <= 896

  max(by_grain(readings), min(by_roughness(readings), by_all_specks(readings)))
}

// Whether the thresholds have to clear gentle shading as well. Where there's any sign of noise
// there may be shading too, though the levels are so far apart that it has no steps of one.
pub fn counts_as_shaded(readings: Readings) -> Bool {
  readings.has_step_of_one or readings.grain.specks.signs > 0
}

// What's rougher than a camera's noise is only heavy noise if it's in half of the picture.
fn is_texture(readings: Readings, rough: Int) -> Bool {
  rough > max_camera_margin
    and ground.fills_most(readings.picture, readings.bands, readings.grain.flat_blocks > 0)
}

// Roughness is on the margin's own scale, but only counts as far as there are specks.
fn by_roughness(readings: Readings) -> Int {
  (picture, rough) = (readings.picture, readings.median_roughness)

  // Such a picture has no room for a speck, however noisy it is.
  if picture.width < 3 or picture.height < 3 { return rough }

  // In a camera frame the faint specks are plenty, which saves reading the picture again.
  if roughness_allowed(picture, readings.grain.specks.total_height) >= rough { return rough }
  speckle = parallel.map(readings.bands, band => grain.speckle(picture, band)).sum()
  min(rough, roughness_allowed(picture, speckle))
}

// Slanted edges are rough too, and a picture may be full of them. But they make no specks, so only
// this much roughness counts as noise for each level of speckle. White noise has 6, and noise of
// two levels has 12, or 24 if it covers just half of the picture.
const max_roughness_per_speckle = 24

fn roughness_allowed(picture: Picture, speckle: Int) -> Int {
  pixel_count = (picture.width - 2) * ((picture.height - 1) / 2)
  roughness.units_per_level * max_roughness_per_speckle * speckle / pixel_count
}

// The grain counts however low the median roughness is.
fn by_grain(readings: Readings) -> Int {
  claim result <= 896

  max(by_noisiest_area(readings), by_flat_area(readings))
}

// Beside a flat area, what noise is left may be too sparse to make any one area grainy. So all its
// specks count together.
fn by_flat_area(readings: Readings) -> Int {
  claim result <= 896
  claim if readings.grain.flat_blocks == 0 { result == 0 }

  if readings.grain.has_flat_area(readings.picture) { by_all_specks(readings) } else { 0 }
}

// Noise of deviation s has specks whose mean height is 0.66 s, plus half a level from rounding. So
// this gives a sixth more margin than its roughness would, which makes up for any clipping.
const margin_per_height = 160

fn by_all_specks(readings: Readings) -> Int {
  claim result <= 896

  if not readings.grain.is_grainy(readings.picture) { return 0 }
  asked = readings.grain.specks.mean_height_times(margin_per_height) - margin_per_height / 2
  min(max_camera_margin, asked)
}

// The highest of many areas' means is too high by chance, so this asks for less than
// `margin_per_height` does. Even noise then gets up to a fifth more than by its roughness.
const area_margin_per_height = 144
const area_margin_offset = 112

fn by_noisiest_area(readings: Readings) -> Int {
  claim result <= 896

  specks = readings.grain.noisiest_area else return 0
  min(max_camera_margin, specks.mean_height_times(area_margin_per_height) - area_margin_offset)
}
