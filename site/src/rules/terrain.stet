// Makes the ice that a game starts with. The same seed always gives the same ice.
import random { Rng }
import ./grid { Cell, Level, columns, first_row_of, row_of, sea_level, top_level }
import ./habitat { Habitat }
import ./shell { Tile }

const founders_column = columns / 2

// The founders' nursery and farm are in this row, just under the first layer that needs a door.
const founders_row = first_row_of(sea_level)

// The ice just over the founders' chamber.
pub const first_door: Cell = (founders_row - 1) * columns + founders_column

pub data Terrain { habitat: Habitat, relics: List<Cell> }

// The ice while it's being made. Nothing is put in a spared cell.
type Draft { habitat: Habitat, spared: List<Cell>, rng: Rng }

pub fn generate(seed: Int) -> Terrain {
  var draft = Draft { habitat: Habitat(), spared: [], rng: random.new(seed) }
  draft.found_city()
  draft.spare_a_way_up()
  var relics = List<Cell>()
  for layer in reverse top_level..sea_level {
    // In a layer's first row, a ledge could come between a relic and the way up.
    cell = draft.free_cell(first_row_of(layer) + 1, first_row_of(layer) + 2) else continue
    relics.push(cell)
    draft.spare_a_way_to(cell)
  }

  for layer in reverse top_level..sea_level { draft.scatter(layer) }

  Terrain { habitat: draft.habitat, relics }
}

fn Draft.found_city(edit self) {
  @put(founders_column, founders_row + 1, :hollow)
  @put(founders_column, founders_row, :hollow)
  @put(founders_column - 1, founders_row, :nursery)
  @put(founders_column + 1, founders_row, :farm)
  for row in founders_row - 2..=founders_row {
    for column in founders_column - 2..=founders_column + 2 { @spare(column, row) }
  }
}

// Keeps a winding path clear of stone, so that every game can be won. A ledge over each of its
// turns stops the city from being one straight shaft.
fn Draft.spare_a_way_up(edit self) {
  var column = founders_column
  for layer in reverse top_level..sea_level {
    row = first_row_of(layer)
    shift = @rng.between(2, 4) * (if @rng.chance(0.5) { 1 } else { -1 })
    next = if 1 <= column + shift < columns - 1 { column + shift } else { column - shift }
    @spare(column, row + 2)
    for between in min(column, next)..=max(column, next) { @spare(between, row + 1) }
    @spare(next, row)
    for ledge in column - 1..=column + 1 { @put(ledge, row, :stone) }
    column = next
  }
}

// Clears the cell's row as far as the way up, so that stone can't wall the cell in.
fn Draft.spare_a_way_to(edit self, cell: Cell) {
  path =
    @spared.first_where(other => row_of(other) == row_of(cell)) else panic("the way up skips a row")
  for between in min(cell, path)..=max(cell, path) { @spared.push(between) }
}

fn Draft.scatter(edit self, layer: Level) {
  @trail(layer, :hollow, length: @rng.between(3, 5), climb: 0.5)
  for _ in 0..2 {
    @trail(layer, :stone, length: @rng.between(2, 5), climb: 0.2)
  }

  for _ in 0..2 { @trail(layer, :salt, length: 1, climb: 0.0) }
}

// Lays tiles in a line that drifts to one side, and climbs at each step by the given chance.
fn Draft.trail(edit self, layer: Level, tile: Tile, length: Int, climb: F64) {
  start = @free_cell(first_row_of(layer), first_row_of(layer) + 2) else return
  var column = grid.column_of(start), row = row_of(start)
  drift = if @rng.chance(0.5) { 1 } else { -1 }
  for _ in 0..length {
    @put(column, row, tile)
    if @rng.chance(climb) { row -= 1 } else { column += drift }
  }
}

fn Draft.free_cell(edit self, first_row: Int, last_row: Int) -> Cell? {
  ice = @habitat.shell.cells_with(:ice)
  free = ice.filter(cell => first_row <= row_of(cell) <= last_row and not @spared.has(cell))
  @rng.choice(free)
}

// Leaves the cell as it is if it's spared or taken, or if the ice can't hold the tile there.
fn Draft.put(edit self, column: Int, row: Int, tile: Tile) {
  cell = grid.cell_at(column, row) else return
  if @spared.has(cell) or @habitat.shell.tile(cell) != :ice { return }
  @habitat = @habitat.with_tile(cell, tile) catch _ { return }
}

fn Draft.spare(edit self, column: Int, row: Int) {
  if grid.cell_at(column, row) is some(cell) { @spared.push(cell) }
}
