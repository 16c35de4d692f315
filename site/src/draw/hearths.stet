// Hearths, which are drawn about the origin as the other fittings are, and the light that they give
// their neighborhoods.
import browser
import math { pi, tau }
import ../camera { center_of }
import ../rules/grid { Cell, sea_level, top_level }
import ../rules/shell { Shell }
import ./brush { Pen, disc, glow, noise, outline, tint }
import ./chambers { blob }

const ember_color = "#ffe9b8"

// The light that soaks into the ice around these chambers, and slowly breathes.
pub fn halo(pen: Pen, cells: [Cell], time: F64) {
  if cells.is_empty() { return }
  breath = 1.0 + 0.12 * (time * 1.3).sin()
  for reach in [20.0, 16.0, 12.0, 8.0, 5.0, 2.0] {
    blob(pen, cells, -reach * breath, "rgb(255 205 110 / {0.34 - 0.013 * reach})")
  }
}

// The water keeps the color of its pressure, but is brighter, with a golden rim and drifting motes.
pub fn warm_water(pen: Pen, ice: Shell, cells: [Cell], time: F64) {
  if cells.is_empty() { return }
  blob(pen, cells, 1.0, ember_color)
  for level in top_level..sea_level {
    blob(pen, cells.filter(cell => ice.level(cell) == level), 4.0, tint(level, 27))
  }

  for cell in cells {
    center = center_of(cell)
    glow(pen, center.x, center.y, 50.0, 28, 0.26)
    for mote in 0..3 {
      turn = tau * noise(cell, mote) + time * (0.25 + 0.1 * F64(mote))
      (x, y) = (center.x + 19.0 * turn.cos(), center.y + 17.0 * (1.7 * turn).sin())
      disc(pen, x, y, 1.1 + 0.5 * (5.0 * turn).sin(), ember_color)
    }
  }
}

// A flower of flame in a golden bowl, with slowly turning rays and rising sparks.
pub fn lit(pen: Pen, time: F64) {
  glow(pen, 0.0, 0.0, 70.0 + 4.0 * (time * 2.1).sin(), 36, 0.75)
  rays(pen, time)
  for (lean, height, color) in [
    (1.2, 25.0, "#ff5f7e"), (0.78, 29.0, "#ff8548"), (0.38, 33.0, "#ffb13d"),
  ] {
    opening = lean * (1.0 + 0.07 * (time * 1.3).sin())
    for side in [-1.0, 1.0] {
      petal(pen, side * opening, height, color, time + 5.0 * side * lean)
    }
  }

  petal(pen, 0.0, 39.0, "#ffdc6b", time)
  petal(pen, 0.0, 24.0, "#fffbe8", time)
  bowl(pen, "#c98a2b", rim: ember_color)
  for spark in 0..6 {
    rise = (time * 0.3 + F64(spark) / 6.0).floor_mod(1.0)
    x = (8.0 + 14.0 * rise) * (4.0 * rise + 2.4 * F64(spark)).sin()
    disc(pen, x, -12.0 - 34.0 * rise, 1.9 * (pi * rise).sin().abs(), "#fffbe8")
  }
}

fn rays(pen: Pen, time: F64) {
  light = pen.create_radial_gradient(0, 0, 8, 0, 0, 58)
  light.add_color_stop(0, "rgb(255 240 190 / 0.7)")
  light.add_color_stop(1, "rgb(255 240 190 / 0)")
  pen.begin_path()
  for ray in 0..12 {
    angle = F64(ray) * tau / 12.0 + 0.12 * time
    pen.move_to(0, 0)
    pen.arc(0, 0, 58, angle, angle + 0.16)
  }

  pen.fill_style = light
  pen.fill()
}

// One tongue of flame, which grows from the middle of the bowl and flickers at its tip.
fn petal(pen: Pen, lean: F64, height: F64, color: Str, time: F64) {
  (tip, belly) = (2.0 * (time * 3.1).sin(), 0.4 * height)
  pen.save()
  pen.translate(0, 13)
  pen.rotate(lean)
  pen.begin_path()
  pen.move_to(0, 0)
  pen.bezier_curve_to(-belly, -0.3 * height, -0.25 * belly, -0.7 * height, tip, -height)
  pen.bezier_curve_to(0.25 * belly, -0.7 * height, belly, -0.3 * height, 0, 0)
  pen.fill_style = color
  pen.fill()
  outline(pen, "rgb(150 40 30 / 0.35)", 0.8)
  pen.restore()
}

// A low heap of dead coals.
pub fn cold(pen: Pen) {
  for (x, y, radius) in [(0.0, 5.0, 6.0), (-8.0, 9.0, 5.5), (8.0, 9.0, 5.5), (0.0, 11.0, 5.0)] {
    disc(pen, x, y, radius, "#4d5870")
    disc(pen, x - 1.5, y - 2.0, radius / 3.0, "#8794ad")
  }

  bowl(pen, "#66748f", rim: "#b9c6dc")
}

fn bowl(pen: Pen, color: Str, rim: Str) {
  pen.fill_style = color
  pen.begin_path()
  pen.ellipse(0, 12, 16, 10, 0, 0, pi)
  pen.round_rect(-9.0, 21.0, 18.0, 4.0, 2.0)
  pen.fill()
  pen.begin_path()
  pen.move_to(-20, 8)
  pen.quadratic_curve_to(-19, 12, -14, 12)
  pen.line_to(14, 12)
  pen.quadratic_curve_to(19, 12, 20, 8)
  outline(pen, rim, 2.5)
  for x in [-7.0, 0.0, 7.0] { disc(pen, x, 17.0, 1.2, rim) }
}
