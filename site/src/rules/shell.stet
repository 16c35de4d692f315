// The ice shell, what has been cut into it, and the pressure in each place.
//
// Chambers that share a side are one neighborhood, which settles at the pressure of the highest
// layer that it reaches. A door joins nothing, and has the pressure of its own layer.
import json { Json }
import ./grid { Cell, Level, cell_count, layer_of, neighbors, row_of, sea_level }
import ./neighborhood { is_too_deep, lets_sea_up, reaches_layer, tops_out_at }

pub table Tile | is_open: Bool | is_chamber: Bool {
  ice          | false         | false
  stone        | false         | false
  salt         | false         | false
  door         | true          | false
  sea          | true          | true
  hollow       | true          | true
  farm         | true          | true
  nursery      | true          | true
  window       | true          | true
  hearth       | true          | true
}

// Everything that isn't solid shares its pressure, except a door.
claim every tile: Tile {
  tile.is_open == (tile is not :ice | :stone | :salt)
    and tile.is_chamber == (tile.is_open and tile != :door)
}

// The ways in which the ice itself can't take a change.
pub type Fault = sea_would_burst | would_cave_in(Cell) | window_too_deep

pub type Shell { tiles: List<Tile>, levels: List<Level> }
  claim @tiles.size == cell_count and @levels.size == cell_count
  // Chambers that are joined without a door have the same pressure.
  claim every cell in 0..cell_count {
    every other in neighbors(cell) {
      if @tiles[cell].is_chamber and @tiles[other].is_chamber { @levels[cell] == @levels[other] }
    }
  }
  // The pressure is always the settled one, even in a shell that was loaded. `has_exact_pressure`
  // says what that is.
  claim @levels == settle(@tiles)
  // Each place has the pressure of its own layer, or of the one above.
  claim every cell in 0..cell_count { layer_of(cell) - 1 <= @levels[cell] <= layer_of(cell) }
  claim every cell in 0..cell_count {
    if @tiles[cell] == :sea { @levels[cell] == sea_level }
  }
  claim every cell in 0..cell_count {
    if @tiles[cell] == :window { row_of(cell) == 0 }
  }

pub Shell is Json

// Solid ice over the sea.
pub fn Shell.new() -> Shell {
  tiles = List.filled_by(cell_count, cell => if row_of(cell) == grid.rows - 1 {
    Tile.sea
  } else {
    Tile.ice
  })

  Shell { tiles, levels: settle(tiles) }
}

pub fn Shell.tile(self, cell: Cell) -> Tile { @tiles[cell] }

pub fn Shell.level(self, cell: Cell) -> Level { @levels[cell] }

// A neighborhood has exactly the level of its highest layer, and a door has its own layer's.
pub proof fn Shell.has_exact_pressure(self, cell: Cell) {
  claim tops_out_at(@tiles, cell, @level(cell))
  claim if not @tile(cell).is_chamber { @level(cell) == layer_of(cell) }
}

// Every cell that has this tile, from the top down.
pub fn Shell.cells_with(self, tile: Tile) -> List<Cell> {
  claim every cell: Cell { result.has(cell) == (@tile(cell) == tile) }

  var found = List<Cell>()
  for cell in 0..cell_count {
    if @tiles[cell] == tile { found.push(cell) }
  }

  found
}

pub spec fn Shell.connects(self, from: Cell, to: Cell) -> Bool {
  opaque

  neighborhood.are_connected(@tiles, from, to)
}

// For each cell, whether it's in the same neighborhood as this one.
pub fn Shell.neighborhood_of(self, start: Cell) -> List<Bool> {
  claim result.size == cell_count
  claim every cell: Cell { result[cell] == @connects(start, cell) }

  proof neighborhood.reaches_its_own_layer(@tiles, start)
  var inside = List.filled(cell_count, false)
  inside[start] = true
  var waiting: List<Cell> = [start]
  while waiting.pop() is some(here) {
    invariant inside.size == cell_count and inside[start] and every cell in waiting { inside[cell] }
    invariant every cell: Cell {
      if inside[cell] { @connects(start, cell) }
    }

    invariant every cell: Cell {
      waiting.has(cell) or neighborhood.is_sealed_at(@tiles, inside, cell)
    }

    proof neighborhood.passages_go_on(@tiles, start, here)
    flood_from(@tiles, here, edit inside, edit waiting)
  }

  proof neighborhood.no_passage_leaves(@tiles, inside, start)
  inside
}

fn flood_from(tiles: [Tile], here: Cell, edit inside: List<Bool>, edit waiting: List<Cell>) {
  proved require tiles.size == cell_count and inside.size == cell_count
  claim inside.size == cell_count
  claim every cell: Cell {
    inside[cell] == ((old inside)[cell] or neighborhood.flows(tiles, here, cell))
  }

  claim every cell: Cell {
    waiting.has(cell) == ((old waiting).has(cell) or inside[cell] != (old inside)[cell])
  }

  for cell in neighbors(here) {
    if inside[cell] or not are_joined(tiles, here, cell) { continue }
    inside[cell] = true
    waiting.push(cell)
  }
}

// Whether the ice would hold with one tile changed.
pub spec fn Shell.can_take(self, changed: Cell, tile: Tile) -> Bool {
  tiles = @tiles.with_item_at(changed, tile)
  (tile != :window or row_of(changed) == 0)
    and not lets_sea_up(tiles)
    and every cell: Cell { not is_too_deep(tiles, cell) }
}

// What a change that the ice can take would make of it.
pub spec fn Shell.after(self, changed: Cell, tile: Tile) -> Shell {
  @with_tile(changed, tile) catch _ { self }
}

// The shell as it would be with one tile changed, once the pressure had settled.
pub fn Shell.with_tile(self, changed: Cell, tile: Tile) -> Shell fails Fault {
  claim if succeeds {
    every cell: Cell {
      result.tile(cell) == (if cell == changed { tile } else { @tile(cell) })
    }
  }

  claim succeeds == @can_take(changed, tile)

  // The reason that's given is a true one.
  claim if fails :window_too_deep { tile == :window and row_of(changed) > 0 }
  claim if fails :sea_would_burst { lets_sea_up(@tiles.with_item_at(changed, tile)) }
  claim if fails :would_cave_in(cell) { is_too_deep(@tiles.with_item_at(changed, tile), cell) }
  claim terminates
  claim never panics

  if tile == :window and row_of(changed) != 0 { fail Fault.window_too_deep }
  var tiles = copy @tiles
  tiles[changed] = tile
  levels = settle(tiles)
  for cell in 0..cell_count {
    if tiles[cell] == :sea and levels[cell] != sea_level { fail Fault.sea_would_burst }
  }

  for cell in 0..cell_count {
    if levels[cell] < layer_of(cell) - 1 { fail Fault.would_cave_in(cell) }
  }

  Shell { tiles, levels }
}

// The ice can always take a tile back that it has just had, and the pressure is then as it was.
pub proof fn Shell.changes_back(self, cut: Shell, changed: Cell, tile: Tile) {
  require @with_tile(changed, tile) returns made and made == cut
  claim cut.can_take(changed, @tile(changed))
  claim if cut.with_tile(changed, @tile(changed)) returns back { back == self }

  prove cut.tiles.with_item_at(changed, @tile(changed)) == @tiles
}

// Lets each chamber leak into its neighbors until nothing changes.
fn settle(tiles: [Tile]) -> List<Level> {
  require tiles.size == cell_count
  claim result.size == cell_count
  claim every cell in 0..cell_count { result[cell] <= layer_of(cell) }
  claim neighborhood.is_even(tiles, result)
  claim every cell in 0..cell_count { tops_out_at(tiles, cell, result[cell]) }
  claim terminates
  claim never panics

  var levels = List.filled_by(cell_count, cell => layer_of(cell))
  prove every cell in 0..cell_count { reaches_layer(tiles, cell, levels[cell]) } by {
    neighborhood.reaches_its_own_layer(tiles, cell)
  }

  while not every cell in 0..cell_count { is_even_around(tiles, levels, cell) } {
    // A level only spreads along a passage, so each is that of a layer that's really reached.
    invariant are_reached(tiles, levels)
    decreases levels.sum()

    spec before = levels
    for cell in 0..cell_count {
      invariant levels.sum() < before.sum()
        or (levels == before and every done in 0..cell { is_lowest_around(tiles, before, done) })

      leak_into(tiles, edit levels, cell)
    }

    // A pass that lowered nothing would mean that every neighborhood was even already.
    prove if every cell in 0..cell_count { is_lowest_around(tiles, before, cell) } {
      neighborhood.is_even(tiles, before)
    }
  }

  proof neighborhood.is_even_throughout(tiles, levels)
  levels
}

// A pressure only ever falls, which is why the settling ends.
fn leak_into(tiles: [Tile], edit levels: List<Level>, cell: Cell) {
  proved require tiles.size == cell_count and are_reached(tiles, levels)
  claim are_reached(tiles, levels)
  claim levels.sum() < (old levels).sum()
    or (levels == old levels and is_lowest_around(tiles, levels, cell))

  for other in neighbors(cell) {
    if are_joined(tiles, cell, other) {
      proof neighborhood.reaches_what_its_neighbor_does(tiles, cell, other, levels[other])
      levels[cell] = min(levels[cell], levels[other])
    }
  }
}

// No place has a lower pressure than its neighborhood gives it, or a higher one than its own
// layer's.
spec fn are_reached(tiles: [Tile], levels: [Level]) -> Bool {
  levels.size == cell_count and every cell in 0..cell_count {
    levels[cell] <= layer_of(cell) and reaches_layer(tiles, cell, levels[cell])
  }
}

spec fn is_lowest_around(tiles: [Tile], levels: [Level], cell: Cell) -> Bool {
  levels.size == cell_count and every other: Cell {
    if neighborhood.flows(tiles, cell, other) { levels[cell] <= levels[other] }
  }
}

fn are_joined(tiles: [Tile], a: Cell, b: Cell) -> Bool {
  tiles[a].is_chamber and tiles[b].is_chamber
}

fn is_even_around(tiles: [Tile], levels: [Level], cell: Cell) -> Bool {
  claim if neighborhood.is_even(tiles, levels) and tiles.size == cell_count { result }

  neighbors(cell).all(other => not are_joined(tiles, cell, other) or levels[cell] == levels[other])
}
