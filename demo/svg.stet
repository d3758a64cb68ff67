// Draws outlines as SVG: closed chains in green, open ones in blue, and junctions as red dots.

import outlines { Outlines }

pub fn draw(found: Outlines, width: Int, height: Int) -> Text {
  var out = "<svg xmlns='http://www.w3.org/2000/svg' viewBox='-0.5 -0.5 {width} {height}'>\n"
  out.add("<g fill='none' stroke-width='0.7' stroke-linecap='round' stroke-linejoin='round'>\n")
  for chain in found.chains {
    color = if chain.is_closed { "seagreen" } else { "royalblue" }
    points = chain.points.map(point => "{point.x},{point.y}")
    out.add("<path stroke='{color}' d='M{points[0]} L{points.join(" ")}'/>\n")
  }

  out.add("</g>\n")
  for point in found.junctions {
    out.add("<circle cx='{point.x}' cy='{point.y}' r='1' fill='crimson'/>\n")
  }

  out + "</svg>"
}
