// Hearths, which are drawn about the origin as the other fittings are.
import browser
import math { pi }
import ./brush { Pen, disc, outline }

// A low heap of dead coals.
pub fn cold(pen: Pen) {
  for (x, y, radius) in [(0.0, 5.0, 6.0), (-8.0, 9.0, 5.5), (8.0, 9.0, 5.5), (0.0, 11.0, 5.0)] {
    disc(pen, x, y, radius, "#4d5870")
    disc(pen, x - 1.5, y - 2.0, radius / 3.0, "#8794ad")
  }

  bowl(pen, "#66748f", rim: "#b9c6dc")
}

fn bowl(pen: Pen, color: Str, rim: Str) {
  pen.fill_style = color
  pen.begin_path()
  pen.ellipse(0, 12, 16, 10, 0, 0, pi)
  pen.round_rect(-9.0, 21.0, 18.0, 4.0, 2.0)
  pen.fill()
  pen.begin_path()
  pen.move_to(-20, 8)
  pen.quadratic_curve_to(-19, 12, -14, 12)
  pen.line_to(14, 12)
  pen.quadratic_curve_to(19, 12, 20, 8)
  outline(pen, rim, 2.5)
  for x in [-7.0, 0.0, 7.0] { disc(pen, x, 17.0, 1.2, rim) }
}
