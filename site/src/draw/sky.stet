// What's above the ice. It stays dark until somebody has seen it.
import browser
import math { pi, tau }
import ../camera { sky_height, world_width }
import ./brush { Pen, disc, glow, label, noise, outline }
import ./scenery { Bounds, strips }

const patch_size = 46.0
const planet_radius = 135.0

// `starlight` goes from 0 to 1 as the sky is revealed.
pub fn paint(pen: Pen, seen: Bounds, starlight: F64, time: F64) {
  if seen.top > 0.0 { return }
  unknown = "rgb(157 178 207 / {0.6 * max(1.0 - 4.0 * starlight, 0.0)})"
  label(pen, "Nobody knows what is up here.", world_width / 2.0, -130.0, 22, unknown)
  if starlight > 0.0 {
    pen.global_alpha = starlight
    night(pen, seen)
    stars(pen, seen, starlight, time)
    planet(pen, world_width * 0.72, -190.0 - 40.0 * starlight)
    pen.global_alpha = 1
  }

  ridges(pen, seen)
}

fn night(pen: Pen, seen: Bounds) {
  air = pen.create_linear_gradient(0, -sky_height, 0, 0)
  air.add_color_stop(0, "#04061a")
  air.add_color_stop(0.7, "#12143f")
  air.add_color_stop(1, "#33306e")
  pen.fill_style = air
  pen.fill_rect(seen.left, seen.top, seen.right - seen.left, -seen.top)

  // A band of the galaxy climbs from the horizon.
  for cloud in 0..9 {
    along = F64(cloud)
    glow(pen, 70.0 * along - 80.0, -40.0 - 62.0 * along, 150.0, 215 + 11 * cloud, 0.09)
  }
}

// The brightest come out first.
fn stars(pen: Pen, seen: Bounds, starlight: F64, time: F64) {
  (first_column, last_column) = strips(seen.left, seen.right, patch_size)
  (first_row, _) = strips(seen.top, 0.0, patch_size)
  for row in first_row..0 {
    for column in first_column..last_column {
      brightness = noise(column + 40, row - 9)
      if brightness < 1.0 - starlight { continue }
      x = (F64(column) + noise(column, row)) * patch_size
      y = (F64(row) + noise(row, column)) * patch_size
      twinkle = 0.75 + 0.25 * (time * 2.0 + 40.0 * brightness).sin()
      if brightness > 0.94 { glow(pen, x, y, 12.0, 210, 0.5 * twinkle) }
      disc(pen, x, y, 0.6 + 1.7 * brightness.powi(5), "rgb(255 250 235 / {twinkle})")
    }
  }
}

// The giant whose tides have kept the ocean warm.
fn planet(pen: Pen, x: F64, y: F64) {
  pen.save()
  pen.translate(x, y)
  pen.rotate(-0.3)
  glow(pen, 0.0, 0.0, planet_radius * 1.7, 28, 0.3)
  rings(pen, pi)

  bands = pen.create_linear_gradient(0, -planet_radius, 0, planet_radius)
  colors = ["#b9805a", "#ecd0a2", "#d19a68", "#f6e3bd", "#c47b55", "#edc998", "#dca873", "#a76a4c"]
  for index, color in colors { bands.add_color_stop(F64(index) / 7.0, color) }
  shadow = pen.create_radial_gradient(-60, -40, 60, -40, -25, planet_radius * 1.45)
  shadow.add_color_stop(0, "rgb(8 8 34 / 0)")
  shadow.add_color_stop(1, "rgb(8 8 34 / 0.95)")
  pen.begin_path()
  pen.arc(0, 0, planet_radius, 0, tau)
  for paint in [bands, shadow] {
    pen.fill_style = paint
    pen.fill()
  }

  rings(pen, 0.0)
  pen.restore()
}

// Draws half of the rings, so that the planet can go between the far half and the near one.
fn rings(pen: Pen, from: F64) {
  for (radius, width, alpha) in [(185.0, 5.0, 0.35), (212.0, 9.0, 0.6), (244.0, 4.0, 0.4)] {
    pen.begin_path()
    pen.ellipse(0, 0, radius, radius * 0.2, 0, from, from + pi)
    pen.line_cap = :butt
    outline(pen, "rgb(245 225 190 / {alpha})", width)
  }
}

fn ridges(pen: Pen, seen: Bounds) {
  (first, last) = strips(seen.left, seen.right, 45.0)
  for (layer, height, color) in [(1, 46.0, "#55739c"), (2, 14.0, "#a9cbe0")] {
    pen.begin_path()
    pen.move_to(F64(first) * 45.0, 1)
    for peak in first..=last {
      pen.line_to(F64(peak) * 45.0, -height * noise(peak, layer).powi(2))
    }

    pen.line_to(F64(last) * 45.0, 1)
    pen.fill_style = color
    pen.fill()
  }
}
