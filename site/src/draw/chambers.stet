// The shapes in the ice: neighborhoods, stone, salt and relics.
import browser
import math { tau }
import ../camera { cell_size, center_of }
import ../rules/grid { Cell, Level, cell_count, columns, sea_level, top_level }
import ../rules/shell { Shell }
import ./brush { Pen, disc, glow, label, noise, outline, tint }

// Fills the cells as one rounded shape, which is open wherever two of them share a side.
pub fn blob(pen: Pen, cells: [Cell], inset: F64, color: Str) {
  pen.begin_path()
  for cell in cells {
    has_right = grid.column_of(cell) < columns - 1 and cells.any(other => other == cell + 1)
    has_below = cells.any(other => other == cell + columns)
    has_corner = cells.any(other => other == cell + columns + 1)
    block(pen, cell, if has_right { 2.0 } else { 1.0 }, 1.0, inset)
    if has_below {
      block(pen, cell, if has_right and has_corner { 2.0 } else { 1.0 }, 2.0, inset)
    }
  }

  pen.fill_style = color
  pen.fill()
}

fn block(pen: Pen, cell: Cell, across: F64, down: F64, inset: F64) {
  center = center_of(cell)
  (left, top) = (center.x - cell_size / 2.0 + inset, center.y - cell_size / 2.0 + inset)
  (width, height) = (across * cell_size - 2.0 * inset, down * cell_size - 2.0 * inset)
  pen.round_rect(left, top, width, height, 23.0 - inset)
}

// The water takes the color of its pressure.
pub fn neighborhoods(pen: Pen, ice: Shell) {
  for level in top_level..=sea_level {
    cells = chambers_at(ice, level)
    blob(pen, cells, -3.0, tint(level, 75, alpha: 0.25))
    blob(pen, cells, 1.5, tint(level, 74))
    blob(pen, cells, 4.0, tint(level, 19))
    blob(pen, cells, 10.0, tint(level, 15))
  }
}

// A chamber over the sea takes in the cell below it, so that its mouth is drawn open.
fn chambers_at(ice: Shell, level: Level) -> List<Cell> {
  var cells = List<Cell>()
  for cell in 0..cell_count {
    if not ice.tile(cell).is_chamber or ice.level(cell) != level { continue }
    if ice.tile(cell) != :sea or ice.tile(cell - columns).is_chamber { cells.push(cell) }
  }

  cells
}

// Frosts over whatever has no way to the sea, which sets the wild pockets apart from the city.
pub fn frost(pen: Pen, ice: Shell) {
  var linked = ice.cells_with(:sea), next = 0
  while next < linked.size {
    for cell in grid.neighbors(linked[next]) {
      if ice.tile(cell).is_open and not linked.has(cell) { linked.push(cell) }
    }

    next += 1
  }

  sealed = ice.cells_with(:hollow).filter(cell => not linked.has(cell))
  for level in top_level..=sea_level {
    blob(pen, sealed.filter(cell => ice.level(cell) == level), 4.0, tint(level, 84, alpha: 0.72))
  }
}

// Writes the pressure on each neighborhood's top left corners, so that color isn't the only sign.
pub fn pressure_tags(pen: Pen, ice: Shell) {
  for cell in 0..cell_count {
    if not ice.tile(cell).is_chamber or ice.tile(cell) == :sea { continue }
    if grid.neighbors(cell).any(other => other < cell and ice.tile(other).is_chamber) { continue }
    (center, level) = (center_of(cell), ice.level(cell))
    disc(pen, center.x - 21.0, center.y - 21.0, 9.5, tint(level, 78))
    label(pen, "{level}", center.x - 21.0, center.y - 20.0, 13, tint(level, 12))
  }
}

pub fn stones(pen: Pen, cells: [Cell]) {
  blob(pen, cells, 8.0, "#39424f")
  for cell in cells {
    crag(pen, cell, 0.0, 32.0, "#39424f")
    crag(pen, cell, -4.0, 22.0, "#485363")
    crag(pen, cell, -10.0, 10.0, "#5a6677")
  }
}

fn crag(pen: Pen, cell: Cell, shift: F64, radius: F64, color: Str) {
  center = center_of(cell)
  pen.begin_path()
  for corner in 0..7 {
    angle = (F64(corner) + noise(cell, 9) + 0.4 * noise(cell, corner)) * tau / 7.0
    reach = radius * (0.85 + 0.2 * noise(corner, cell))
    pen.line_to(center.x + shift + reach * angle.cos(), center.y + shift + reach * angle.sin())
  }

  pen.fill_style = color
  pen.fill()
}

pub fn salt(pen: Pen, cell: Cell) {
  center = center_of(cell)
  glow(pen, center.x, center.y, 46.0, 140, 0.4)
  for (lean, length) in [(-0.85, 27.0), (0.8, 30.0), (-0.3, 38.0), (0.2, 45.0)] {
    pen.save()
    pen.translate(center.x, center.y + 21.0)
    pen.rotate(lean + 0.2 * noise(cell, 3) - 0.1)
    crystal(pen, length)
    pen.restore()
  }
}

fn crystal(pen: Pen, length: F64) {
  pen.begin_path()
  shoulder = 9.0 - length
  for (x, y) in [(-3.0, 0.0), (-7.0, shoulder), (0.0, -length), (7.0, shoulder), (3.0, 0.0)] {
    pen.line_to(x, y)
  }

  pen.close_path()
  pen.fill_style = "#d5ffe4"
  pen.fill()
  outline(pen, "#3f9c78", 1.5)
}

// Something that fell from the sky, and still glints.
pub fn relic(pen: Pen, cell: Cell, time: F64) {
  center = center_of(cell)
  pulse = (time * 1.8 + F64(cell)).sin()
  glow(pen, center.x, center.y, 38.0, 42, 0.6 + 0.2 * pulse)
  pen.begin_path()
  for point in 0..8 {
    reach = if point % 2 == 0 { 17.0 + 2.0 * pulse } else { 5.5 }
    angle = F64(point) * tau / 8.0
    pen.line_to(center.x + reach * angle.cos(), center.y + reach * angle.sin())
  }

  pen.close_path()
  pen.fill_style = "#fff1b8"
  pen.fill()
  outline(pen, "#b57714", 1.5)
}
