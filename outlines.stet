// Finds the edges in a grayscale picture, and returns them as connected, one-pixel-wide chains.
//
//     found = outlines.find(outlines.Picture(pixels, width, height))
//     for chain in found.chains { draw(chain.points) }

pub module

import ./src/bands
import ./src/bridging
import ./src/edges
import ./src/gauge
import ./src/linking
import ./src/measures
import ./src/model
import ./src/pictures
import ./src/survey { Survey }
import ./src/thresholds

pub type Chain = linking.Chain
pub type ChainMeasures = measures.ChainMeasures
pub type Contrast = thresholds.Contrast
pub type Direction = gauge.Direction
pub type Inside = measures.Inside
pub type Picture = pictures.Picture
pub type PictureError = pictures.PictureError
pub type Place = gauge.Place
pub type Point = pictures.Point
pub type PointMeasures = gauge.PointMeasures
pub type Side = pictures.Side
pub type Thresholds = thresholds.Thresholds

// Places and lengths have this many units to a pixel, and areas as many to a square pixel.
pub const units_per_pixel = gauge.units_per_pixel

// All that was found in a picture.
pub data Outlines {
  chains: List<Chain>,
  // The pixels where three or more chain ends meet, in reading order.
  junctions: List<Point>,
  // The thresholds that were chosen for this picture.
  thresholds: Thresholds,
}

// Finds a picture's outlines, choosing the thresholds from its own statistics.
//
// Every point is a crest, so an edge may stop just short of a bolder one that it runs into, or
// leave a sharp corner open. With `bridge_gaps`, a free end is joined to another by up to two
// pixels, or else to any outline by one.
//
// With `faintest`, the thresholds go by that instead. A sharp step of that many gray levels is
// outlined, and one of two thirds as many isn't. They're still raised to clear shading and noise.
pub fn find(picture: Picture, bridge_gaps: Bool = false, faintest: Contrast? = none) -> Outlines {
  // A flat picture has no edges, and gentle shading is never an edge.
  claim if model.is_flat(picture) or model.is_gentle(picture) {
    result.chains.is_empty() and result.junctions.is_empty()
  }

  // Nor is the steepest gentle shading even weak in a picture that has other things too.
  claim if model.is_shaded(picture) { result.thresholds.weak > 176 }
  claim 0 < result.thresholds.weak < result.thresholds.strong
  claim if faintest is some(step) { result.thresholds.go_by(step) }

  band_size = bands.size_for(picture.width, picture.height)
  find_in_bands(picture, bridge_gaps, faintest, band_size, _ => {})
}

// A picture's outlines, with their measures.
pub data Measured {
  outlines: Outlines,
  // One for each of the chains, in the same order.
  measures: List<ChainMeasures>,
}

// Finds the same outlines as `find`, and measures them to a fraction of a pixel.
pub fn measure(
  picture: Picture,
  bridge_gaps: Bool = false,
  faintest: Contrast? = none,
) -> Measured {
  claim result.measures.size == result.outlines.chains.size
  claim every i, chain in result.outlines.chains { result.measures[i].suit(picture, chain) }
  claim measures.agree_on_pixels(result.outlines.chains, result.measures)
  claim if faintest is some(step) { result.outlines.thresholds.go_by(step) }

  var bridges = Set<Point>()
  band_size = bands.size_for(picture.width, picture.height)
  found = find_in_bands(picture, bridge_gaps, faintest, band_size, point => { bridges.add(point) })
  Measured { measures: measures.of(picture, found.chains, bridges), outlines: found }
}

// The result is the same for any size of band.
fn find_in_bands(
  picture: Picture,
  bridge_gaps: Bool,
  faintest: Contrast?,
  band_size: Int,
  on_bridge: fn(Point),
) -> Outlines {
  claim if model.is_gentle(picture) { result.chains.is_empty() and result.junctions.is_empty() }
  claim if model.is_shaded(picture) { result.thresholds.weak > 176 }
  claim 0 < result.thresholds.weak < result.thresholds.strong
  claim if faintest is some(step) { result.thresholds.go_by(step) }

  proof model.gentle_is_flat_or_shaded(picture)
  survey = Survey(picture, band_size, faintest)
  chosen = survey.thresholds
  if not survey.may_have_edges(picture) {
    return Outlines { chains: [], junctions: [], thresholds: chosen }
  }

  all_bands = bands.of_size(band_size, picture.height)
  var found = edges.find(picture, survey, band_size)
  if bridge_gaps { bridging.bridge_gaps(edit found, all_bands, on_bridge) }

  (chains, junctions) = linking.link(found, all_bands)
  Outlines { chains, junctions, thresholds: chosen }
}
