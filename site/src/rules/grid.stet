// The ice, seen from the side as a grid. Row 0 is just under the sky, and the last row is the sea.

pub const columns = 15
pub const rows = 24
pub const cell_count = columns * rows
pub const rows_per_layer = 3

pub const top_level = 1
pub const sea_level = 8

// Cells are numbered along each row, from the top left.
pub type Cell = Int where 0 <= it < cell_count

// A pressure level. The higher in the ice, the lower the number.
pub type Level = Int where top_level <= it <= sea_level

pub fn row_of(cell: Cell) -> Int { cell / columns }

pub fn column_of(cell: Cell) -> Int { cell % columns }

pub fn cell_at(column: Int, row: Int) -> Cell? {
  if 0 <= column < columns and 0 <= row < rows { row * columns + column } else { none }
}

// The ice lies in layers, and each is named for the pressure that the weight above it can hold.
pub fn layer_of(cell: Cell) -> Level {
  // Layer 1 is rows 0 to 2, and layer 8 is rows 21 to 23.
  claim 3 * (result - 1) <= row_of(cell) < 3 * result

  row_of(cell) / rows_per_layer + top_level
}

pub fn first_row_of(layer: Level) -> Int { (layer - top_level) * rows_per_layer }

pub spec fn share_a_side(a: Cell, b: Cell) -> Bool {
  (row_of(a) - row_of(b)).abs() + (column_of(a) - column_of(b)).abs() == 1
}

pub fn neighbors(cell: Cell) -> List<Cell> {
  claim every other: Cell { result.has(other) == share_a_side(cell, other) }

  var found = List<Cell>()
  if row_of(cell) > 0 { found.push(cell - columns) }
  if column_of(cell) > 0 { found.push(cell - 1) }
  if column_of(cell) < columns - 1 { found.push(cell + 1) }
  if row_of(cell) < rows - 1 { found.push(cell + columns) }
  found
}

expect neighbors(0) == [1, 15]
expect neighbors(29) == [14, 28, 44]
expect neighbors(359) == [344, 358]
expect [layer_of(0), layer_of(44), layer_of(45), layer_of(359)] == [1, 1, 2, 8]
expect cell_at(15, 0) is none and cell_at(0, -1) is none and cell_at(2, 1) == 17
