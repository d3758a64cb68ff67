// Prints a picture's outlines as SVG. It reads a binary PGM file, or with none draws its own
// sample. With `--measure` it draws the chains through their places, and reports their measures.

import io
import outlines { ChainMeasures, Outlines, Picture }
import ./pgm
import ./svg { in_pixels }

fn main() -> u8 {
  args = Env.args()
  is_measuring = args.first() is some(first) and first == "--measure"
  match args[Int(is_measuring)..] {
    [] => show(
      Picture(List.filled_by(160 * 100, i => sample(i % 160, i / 160)), 160, 100),
      is_measuring,
    )
    [file] => show(pgm.parse(io.read("{file}")).picture(), is_measuring)
    else => return io.report(2, "usage: demo [--measure] [PICTURE.pgm] > OUTLINES.svg")
  }

  0
}

fn show(picture: Picture, is_measuring: Bool) {
  if is_measuring {
    measured = outlines.measure(picture, bridge_gaps: true)
    Console.print(svg.draw_measured(measured, picture.width, picture.height))
    report(measured.outlines)
    for i, chain in measured.measures { report_measures(i + 1, chain) }
  } else {
    found = outlines.find(picture, bridge_gaps: true)
    Console.print(svg.draw(found, picture.width, picture.height))
    report(found)
  }
}

fn report(found: Outlines) {
  closed = found.chains.count(chain => chain.is_closed)
  Log.line("{found.chains.size} chains ({closed} closed), {found.junctions.size} junctions")
  Log.line("thresholds: weak {found.thresholds.weak}, strong {found.thresholds.strong}")
}

fn report_measures(number: Int, chain: ChainMeasures) {
  length = in_pixels(chain.length)
  inside = chain.inside else return Log.line("chain {number}: open, length {length}")

  (area, x, y) = (in_pixels(inside.area), in_pixels(inside.center.x), in_pixels(inside.center.y))
  shade = if inside.is_brighter { "brighter" } else { "darker" }
  Log.line(
    "chain {number}: closed, length {length}, area {area}, center ({x}, {y}), {shade} inside"
  )
}

// A washer and a two-tone plate with a hole in it, on an unevenly lit table.
fn sample(x: Int, y: Int) -> u8 {
  is_washer = 12 * 12 <= (x - 42).pow(2) + (y - 50).pow(2) < 30 * 30
  is_hole = (x - 118).abs() + (y - 36).abs() < 11
  is_plate = 90 <= x < 146 and 16 <= y < 84 and not is_hole
  if is_washer { return 200 }
  if is_plate {
    return if y < 58 { 240 } else { 150 }
  }

  u8(30 + x / 8)
}
