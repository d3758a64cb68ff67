// Helpers that run a test once for each choice of `find`'s options.

import outlines { Contrast, Outlines }
import ./scenes { Scene }

// With and without bridging.
pub fn find_bridged_or_not(scene: Scene) -> Outlines {
  outlines.find(scene.picture(), bridge_gaps: each(false, true))
}

// With and without bridging, and with and without a small number for the faintest step.
pub fn find_every_way(scene: Scene) -> Outlines {
  outlines.find(scene.picture(), each(false, true), each(none, some(Contrast(10))))
}
