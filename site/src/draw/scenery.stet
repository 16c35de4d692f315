// The ice and the ocean under it. Both run on past the grid, to the edges of the screen.
import browser
import ../camera { Camera, Point, cell_size, world_height, world_width }
import ../rules/grid { Level, sea_level, top_level }
import ../rules/shell { Shell }
import ./brush { Pen, disc, glow, label, noise, outline, tint }

const waterline = world_height - cell_size
const facet_size = 90.0
const facet_shades = 4

// The part of the world that's on the screen.
pub data Bounds { left: F64, top: F64, right: F64, bottom: F64 }

// Whether something that's drawn at this point could show, allowing for its glow.
pub fn Bounds.is_near(self, point: Point) -> Bool {
  margin = 2.0 * cell_size
  @left - margin < point.x < @right + margin and @top - margin < point.y < @bottom + margin
}

pub fn bounds_of(shot: Camera) -> Bounds {
  (first, last) = (shot.world_at(0.0, 0.0), shot.world_at(shot.width, shot.height))
  Bounds { left: first.x, top: first.y, right: last.x, bottom: last.y }
}

// The numbers of the strips of a given width that cover a span, with one to spare at each end.
pub fn strips(from: F64, to: F64, width: F64) -> (Int, Int) {
  ((from / width).floor().to_int_clamped() - 1, (to / width).ceil().to_int_clamped() + 1)
}

pub fn ice(pen: Pen, seen: Bounds) {
  depth = pen.create_linear_gradient(0, 0, 0, waterline)
  depth.add_color_stop(0, "#a3cfe6")
  depth.add_color_stop(0.3, "#74accb")
  depth.add_color_stop(0.7, "#4883a8")
  depth.add_color_stop(1, "#2f6489")
  pen.fill_style = depth
  pen.fill_rect(seen.left, 0, seen.right - seen.left, waterline)

  pen.save()
  pen.begin_path()
  pen.rect(seen.left, 0, seen.right - seen.left, waterline)
  pen.clip()
  for shade in 1..facet_shades { facets(pen, seen, shade) }
  shade_sides(pen, seen)
  pen.restore()
  layer_lines(pen, seen)
}

// Fills those triangles of a crooked mesh that have the given shade.
fn facets(pen: Pen, seen: Bounds, shade: Int) {
  (first_column, last_column) = strips(seen.left, seen.right, facet_size)
  (first_row, last_row) = strips(seen.top, seen.bottom, facet_size)
  pen.begin_path()
  for row in first_row..last_row {
    for column in first_column..last_column {
      for half in 0..2 {
        if shade_of(column * 2 + half, row) != shade { continue }
        pen.move_to(facet_x(column, row), facet_y(column, row))
        pen.line_to(facet_x(column + half, row + 1 - half), facet_y(column + half, row + 1 - half))
        pen.line_to(facet_x(column + 1, row + 1), facet_y(column + 1, row + 1))
      }
    }
  }

  pen.fill_style = "rgb(235 250 255 / {0.028 * F64(shade)})"
  pen.fill()
}

fn shade_of(column: Int, row: Int) -> Int {
  (noise(column, row + 99) * F64(facet_shades)).floor().to_int_clamped()
}

fn facet_x(column: Int, row: Int) -> F64 { (F64(column) + 0.7 * noise(column, row)) * facet_size }

fn facet_y(column: Int, row: Int) -> F64 { (F64(row) + 0.7 * noise(row, column + 7)) * facet_size }

// The ice beyond the grid can't be cut, so it's darker.
fn shade_sides(pen: Pen, seen: Bounds) {
  pen.fill_style = "rgb(8 30 72 / 0.45)"
  pen.fill_rect(min(seen.left, 0.0), 0, max(-seen.left, 0.0), waterline)
  pen.fill_rect(world_width, 0, max(seen.right - world_width, 0.0), waterline)
}

fn layer_top(layer: Level) -> F64 { F64(grid.first_row_of(layer)) * cell_size }

fn layer_lines(pen: Pen, seen: Bounds) {
  pen.begin_path()
  for layer in top_level + 1..=sea_level {
    pen.move_to(seen.left, layer_top(layer))
    pen.line_to(seen.right, layer_top(layer))
  }

  pen.set_line_dash([10.0, 10.0])
  outline(pen, "rgb(255 255 255 / 0.7)", 1.5)
  pen.set_line_dash(List<F64>())
}

// Numbers each layer. This is drawn in the screen's pixels, so that it stays in view.
pub fn gauge(pen: Pen, shot: Camera) {
  for layer in top_level..=sea_level {
    // The sea takes the last row of its layer, so that layer's number is a little higher.
    rows_down = if layer == sea_level { 1.0 } else { 1.5 }
    spot = shot.screen_at(Point { x: 0.0, y: layer_top(layer) + rows_down * cell_size })
    (x, y) = (max(spot.x - 30.0, 15.0), spot.y)
    disc(pen, x, y, 13.0, tint(layer, 22))
    brush.ring(pen, x, y, 13.0, tint(layer, 72), 1.5)
    label(pen, "{layer}", x, y + 1.0, 14, "white")
  }
}

pub fn ocean(pen: Pen, seen: Bounds, time: F64) {
  if seen.bottom < waterline { return }
  depth = pen.create_linear_gradient(0, waterline, 0, world_height + camera.sea_depth)
  depth.add_color_stop(0, tint(sea_level, 19))
  depth.add_color_stop(1, "#030816")
  pen.fill_style = depth
  pen.fill_rect(seen.left, waterline, seen.right - seen.left, seen.bottom - waterline)

  (first, last) = strips(seen.left, seen.right, 34.0)
  for strip in first..last {
    x = (F64(strip) + noise(strip, 1)) * 34.0
    phase = time + F64(strip)
    if noise(strip, 2) < 0.6 { wild_kelp(pen, x, 30.0 + 70.0 * noise(strip, 3), phase) }
    rise = (time * 0.04 * (1.0 + noise(strip, 4)) + noise(strip, 5)).floor_mod(1.0)
    mote_y = waterline + (1.0 - rise) * (cell_size + camera.sea_depth)
    disc(pen, x + 6.0 * phase.sin(), mote_y, 1.4, "rgb(170 225 255 / {1.6 * rise * (1.0 - rise)})")
  }
}

fn wild_kelp(pen: Pen, x: F64, height: F64, time: F64) {
  root = world_height + camera.sea_depth + 4.0
  sway = 10.0 * (time * 0.7).sin()
  pen.begin_path()
  pen.move_to(x, root)
  pen.quadratic_curve_to(x - sway, root - height / 2.0, x + sway, root - height)
  outline(pen, "#0f4a55", 3.0)
  glow(pen, x + sway, root - height, 14.0, 165, 0.35)
  disc(pen, x + sway, root - height, 2.4, "#8ff5d4")
}

// Icicles hang from the roof of the ocean, except where it has been cut open.
pub fn icicles(pen: Pen, seen: Bounds, roof: Shell) {
  (first, last) = strips(seen.left, seen.right, cell_size)
  pen.begin_path()
  for column in first..last {
    if grid.cell_at(column, grid.rows - 2) is some(cell) and roof.tile(cell).is_open { continue }
    for tooth in 0..4 {
      x = (F64(column) + F64(tooth) / 4.0) * cell_size
      pen.move_to(x, waterline - 1.0)
      pen.line_to(x + 7.5, waterline + 3.0 + 18.0 * noise(column, tooth).powi(3))
      pen.line_to(x + 15.0, waterline - 1.0)
    }
  }

  pen.fill_style = "#2f6489"
  pen.fill()
}
