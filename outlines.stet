// Finds the edges in a grayscale picture, and returns them as connected, one-pixel-wide chains.
//
//     found = outlines.find(outlines.Picture(pixels, width, height))
//     for chain in found.chains { draw(chain.points) }

pub module

import ./src/bands
import ./src/bitmap { Bitmap }
import ./src/bridging
import ./src/crests
import ./src/hysteresis
import ./src/linking
import ./src/pictures
import ./src/survey { Survey }
import ./src/thinning
import ./src/thresholds

pub type Chain = linking.Chain
pub type Picture = pictures.Picture
pub type PictureError = pictures.PictureError
pub type Point = pictures.Point
pub type Side = pictures.Side
pub type Thresholds = thresholds.Thresholds

// All that was found in a picture.
pub data Outlines {
  chains: List<Chain>,
  // The pixels where three or more chain ends meet, in reading order.
  junctions: List<Point>,
  // The thresholds that were chosen for this picture.
  thresholds: Thresholds,
}

// Finds a picture's outlines, choosing the thresholds from its own statistics.
//
// Every point is a crest, so an edge may stop just short of a bolder one that it runs into. With
// `bridge_gaps`, a free end is extended by one pixel wherever that joins it to an outline.
pub fn find(picture: Picture, bridge_gaps: Bool = false) -> Outlines {
  band_size = bands.size_for(picture.width, picture.height)
  parts = bands.of_size(band_size, picture.height)
  survey = Survey(picture, band_size)
  chosen = survey.thresholds
  if not survey.may_have_edges() {
    return Outlines { chains: [], junctions: [], thresholds: chosen }
  }

  found = crests.find(picture, u16(chosen.weak), (_, _) => {})
  var edges = Bitmap(picture.width, picture.height)
  for crest in found { edges.add(edges.place(crest.point)) }

  // Thinning comes first, or it could remove the only strong pixel of an outline that was kept.
  thinning.thin(edit edges, found)
  faint = found.filter(crest => crest.strength < chosen.strong)
  weak = parts.map(band => {
    faint
      .filter(crest => band.top <= crest.point.y < band.bottom)
      .map(crest => edges.place(crest.point))
  })

  hysteresis.drop_unconnected(edit edges, parts, weak)
  if bridge_gaps { bridging.bridge_gaps(edit edges, picture, parts) }

  (chains, junctions) = linking.link(edges, parts)
  Outlines { chains, junctions, thresholds: chosen }
}
