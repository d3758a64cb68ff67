// Outlines and measures the widest picture that's accepted, and a very tall one, where a coordinate
// or a place is closest to overflowing. It needs about 3 GB, so the gate leaves it out:
//
//     stet build slow/longest_sides.stet -o tmp/longest-sides && tmp/longest-sides

import outlines { Chain, Picture, Point }

fn main() {
  check(0x7fff_ffff, is_wide: true)
  check(1 << 28, is_wide: false)
}

// The picture is two pixels across, and has one step, close to its far end.
fn check(length: Int, is_wide: Bool) {
  (width, height) = if is_wide { (length, 2) } else { (2, length) }
  var pixels = List.filled(width * height, u8(0)), points = List<Point>()
  for across in 0..2 {
    for along in length - 3..length {
      (x, y) = if is_wide { (along, across) } else { (across, along) }
      if along == length - 3 {
        points.push(Point { x: i32(x), y: i32(y) })
      } else {
        pixels[y * width + x] = 255
      }
    }
  }

  found = outlines.find(Picture(pixels, width, height), bridge_gaps: true)
  if found.chains != [Chain { points }] { panic("{width} by {height} gave {found.chains}") }

  // The step is halfway to the next pixel.
  [chain] = outlines.measure(Picture(pixels, width, height)).measures else panic("it has one chain")
  middle = 256 * (length - 3) + 128
  if chain.length != 256
      or chain.points.any(
        point => (if is_wide { point.place.x } else { point.place.y }) != middle
      ) {
    panic("{width} by {height} measured {chain}")
  }
}
