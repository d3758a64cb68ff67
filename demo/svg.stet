// Draws outlines as SVG: closed chains in green, open ones in blue, and junctions as red dots.

import outlines { Measured, Outlines, Place, Point }

pub fn draw(found: Outlines, width: Int, height: Int) -> Text {
  draw_through(found, width, height, point => ("{point.x}", "{point.y}"))
}

// Draws each point at its place.
pub fn draw_measured(measured: Measured, width: Int, height: Int) -> Text {
  var places = Map<Point, Place>()
  for i, chain in measured.outlines.chains {
    for k, point in chain.points { places[point] = measured.measures[i].points[k].place }
  }

  draw_through(measured.outlines, width, height, point => {
    place = places.get(point) else panic("a junction is always on a chain")
    (in_pixels(place.x), in_pixels(place.y))
  })
}

// Writes a measure in pixels, or square pixels, to two decimals.
pub fn in_pixels(units: Int) -> Text { (F64(units) / F64(outlines.units_per_pixel)).to_fixed(2) }

fn draw_through(found: Outlines, width: Int, height: Int, spot: fn(Point) -> (Text, Text)) -> Text {
  var out = "<svg xmlns='http://www.w3.org/2000/svg' viewBox='-0.5 -0.5 {width} {height}'>\n"
  out.add("<g fill='none' stroke-width='0.7' stroke-linecap='round' stroke-linejoin='round'>\n")
  for chain in found.chains {
    color = if chain.is_closed { "seagreen" } else { "royalblue" }
    points = chain.points.map(point => {
      (x, y) = spot(point)
      "{x},{y}"
    })

    out.add("<path stroke='{color}' d='M{points[0]} L{points.join(" ")}'/>\n")
  }

  out.add("</g>\n")
  for point in found.junctions {
    (x, y) = spot(point)
    out.add("<circle cx='{x}' cy='{y}' r='1' fill='crimson'/>\n")
  }

  out + "</svg>"
}
