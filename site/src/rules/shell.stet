// The ice shell, what has been cut into it, and the pressure in each place.
//
// Chambers that share a side are one neighborhood, which settles at the pressure of the highest
// layer that it reaches. A door joins nothing, and has the pressure of its own layer.
import json { Json }
import ./grid { Cell, Level, cell_count, layer_of, neighbors, row_of, sea_level }

pub table Tile | is_open: Bool | is_chamber: Bool {
  ice          | false         | false
  stone        | false         | false
  salt         | false         | false
  door         | true          | false
  sea          | true          | true
  hollow       | true          | true
  farm         | true          | true
  nursery      | true          | true
  window       | true          | true
}

// Everything that isn't solid shares its pressure, except a door.
claim every tile: Tile {
  tile.is_open == (tile is not :ice | :stone | :salt)
    and tile.is_chamber == (tile.is_open and tile != :door)
}

// The ways in which the ice itself can't take a change.
pub type Fault = sea_would_burst | would_cave_in(Cell) | window_too_deep

pub type Shell { tiles: List<Tile>, levels: List<Level> }
  claim @tiles.size == cell_count and @levels.size == cell_count
  // Chambers that are joined without a door have the same pressure.
  claim every cell in 0..cell_count {
    every other in neighbors(cell) {
      if @tiles[cell].is_chamber and @tiles[other].is_chamber { @levels[cell] == @levels[other] }
    }
  }
  // Each place has the pressure of its own layer, or of the one above.
  claim every cell in 0..cell_count { layer_of(cell) - 1 <= @levels[cell] <= layer_of(cell) }
  claim every cell in 0..cell_count {
    if @tiles[cell] == :sea { @levels[cell] == sea_level }
  }
  claim every cell in 0..cell_count {
    if @tiles[cell] == :window { row_of(cell) == 0 }
  }

pub Shell is Json

// Solid ice over the sea.
pub fn Shell.new() -> Shell {
  Shell {
    tiles: List.filled_by(cell_count, cell => if row_of(cell) == grid.rows - 1 {
      Tile.sea
    } else {
      Tile.ice
    }),
    levels: List.filled_by(cell_count, cell => layer_of(cell)),
  }
}

pub fn Shell.tile(self, cell: Cell) -> Tile { @tiles[cell] }

pub fn Shell.level(self, cell: Cell) -> Level { @levels[cell] }

// Every cell that has this tile, from the top down.
pub fn Shell.cells_with(self, tile: Tile) -> List<Cell> {
  claim every cell: Cell { result.has(cell) == (@tile(cell) == tile) }

  var found = List<Cell>()
  for cell in 0..cell_count {
    if @tiles[cell] == tile { found.push(cell) }
  }

  found
}

// The shell as it would be with one tile changed, once the pressure had settled.
pub fn Shell.with_tile(self, changed: Cell, tile: Tile) -> Shell fails Fault {
  claim if succeeds {
    every cell: Cell {
      result.tile(cell) == (if cell == changed { tile } else { @tile(cell) })
    }
  }

  if tile == :window and row_of(changed) != 0 { fail Fault.window_too_deep }
  var tiles = copy @tiles
  tiles[changed] = tile
  levels = settle(tiles)
  for cell in 0..cell_count {
    if tiles[cell] == :sea and levels[cell] != sea_level { fail Fault.sea_would_burst }
  }

  for cell in 0..cell_count {
    if levels[cell] < layer_of(cell) - 1 { fail Fault.would_cave_in(cell) }
  }

  Shell { tiles, levels }
}

// Lets each chamber leak into its neighbors until nothing changes.
fn settle(tiles: [Tile]) -> List<Level> {
  require tiles.size == cell_count
  claim result.size == cell_count
  claim every cell in 0..cell_count { result[cell] <= layer_of(cell) }
  claim every cell in 0..cell_count { is_even_around(tiles, result, cell) }

  var levels = List.filled_by(cell_count, cell => layer_of(cell))
  while not every cell in 0..cell_count { is_even_around(tiles, levels, cell) } {
    for cell in 0..cell_count {
      for other in neighbors(cell) {
        if are_joined(tiles, cell, other) { levels[cell] = min(levels[cell], levels[other]) }
      }
    }
  }

  levels
}

fn are_joined(tiles: [Tile], a: Cell, b: Cell) -> Bool {
  tiles[a].is_chamber and tiles[b].is_chamber
}

fn is_even_around(tiles: [Tile], levels: [Level], cell: Cell) -> Bool {
  neighbors(cell).all(other => not are_joined(tiles, cell, other) or levels[cell] == levels[other])
}
