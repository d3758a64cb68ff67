// Prints a picture's outlines as SVG. It reads a binary PGM file, or with none draws its own
// sample.

import io
import outlines { Picture }
import ./pgm
import ./svg

fn main() -> u8 {
  match Env.args() {
    [] => show(Picture(List.filled_by(160 * 100, i => sample(i % 160, i / 160)), 160, 100))
    [file] => show(pgm.parse(io.read("{file}")).picture())
    else => return io.report(2, "usage: demo [PICTURE.pgm] > OUTLINES.svg")
  }

  0
}

fn show(picture: Picture) {
  found = outlines.find(picture, bridge_gaps: true)
  Console.print(svg.draw(found, picture.width, picture.height))

  closed = found.chains.count(chain => chain.is_closed)
  Log.line("{found.chains.size} chains ({closed} closed), {found.junctions.size} junctions")
  Log.line("thresholds: weak {found.thresholds.weak}, strong {found.thresholds.strong}")
}

// A washer and a two-tone plate with a hole in it, on an unevenly lit table.
fn sample(x: Int, y: Int) -> u8 {
  is_washer = 12 * 12 <= (x - 42).pow(2) + (y - 50).pow(2) < 30 * 30
  is_hole = (x - 118).abs() + (y - 36).abs() < 11
  is_plate = 90 <= x < 146 and 16 <= y < 84 and not is_hole
  if is_washer { return 200 }
  if is_plate {
    return if y < 58 { 240 } else { 150 }
  }

  u8(30 + x / 8)
}
