// Prints a picture's outlines as SVG. It reads a binary PGM file, or with none draws its own
// sample. With `--measure` it draws the chains through their places, and reports their measures.
// With `--faintest N` it looks for steps of N gray levels or more.

import io
import outlines { ChainMeasures, Contrast, Outlines, Picture }
import ./pgm
import ./svg { in_pixels }

data Options { is_measuring: Bool = false, faintest: Contrast? = none, file: Path? = none }

fn main() -> u8 {
  options = parse_options(Env.args()) else return io.report(
    2,
    "usage: demo [--measure] [--faintest N] [PICTURE.pgm] > OUTLINES.svg (N is from 1 to 255)",
  )

  if options.file is some(file) {
    show(pgm.parse(io.read(file)).picture(), options)
  } else {
    show(Picture(List.filled_by(160 * 100, i => sample(i % 160, i / 160)), 160, 100), options)
  }

  0
}

// Each option may be given once, before the file's name.
fn parse_options(args: [Setting]) -> Options? {
  var options = Options {}, at = 0
  while args.get(at) is some(arg) {
    at += 1
    if arg == "--measure" and not options.is_measuring {
      options.is_measuring = true
    } else if arg == "--faintest" {
      if options.faintest is not none { return none }
      options.faintest = try Contrast.of(try args.get(at)?.to_int())
      at += 1
    } else if at == args.size {
      options.file = "{arg}"
    } else {
      return none
    }
  }

  options
}

fn show(picture: Picture, options: Options) {
  if options.is_measuring {
    measured = outlines.measure(picture, bridge_gaps: true, faintest: options.faintest)
    Console.print(svg.draw_measured(measured, picture.width, picture.height))
    report(measured.outlines)
    for i, chain in measured.measures { report_measures(i + 1, chain) }
  } else {
    found = outlines.find(picture, bridge_gaps: true, faintest: options.faintest)
    Console.print(svg.draw(found, picture.width, picture.height))
    report(found)
  }
}

fn report(found: Outlines) {
  closed = found.chains.count(chain => chain.is_closed)
  Log.line("{found.chains.size} chains ({closed} closed), {found.junctions.size} junctions")
  Log.line("thresholds: weak {found.thresholds.weak}, strong {found.thresholds.strong}")
}

fn report_measures(number: Int, chain: ChainMeasures) {
  length = in_pixels(chain.length)
  inside = chain.inside else return Log.line("chain {number}: open, length {length}")

  (area, x, y) = (in_pixels(inside.area), in_pixels(inside.center.x), in_pixels(inside.center.y))
  shade = if inside.is_brighter { "brighter" } else { "darker" }
  Log.line(
    "chain {number}: closed, length {length}, area {area}, center ({x}, {y}), {shade} inside"
  )
}

// A washer and a two-tone plate with a hole in it, on an unevenly lit table.
fn sample(x: Int, y: Int) -> u8 {
  is_washer = 12 * 12 <= (x - 42).pow(2) + (y - 50).pow(2) < 30 * 30
  is_hole = (x - 118).abs() + (y - 36).abs() < 11
  is_plate = 90 <= x < 146 and 16 <= y < 84 and not is_hole
  if is_washer { return 200 }
  if is_plate {
    return if y < 58 { 240 } else { 150 }
  }

  u8(30 + x / 8)
}
