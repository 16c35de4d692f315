// What a neighborhood is, and the pressure that it should have. These are the words that the
// shell's claims are written in, and none of it runs.
import ./grid { Cell, Level, cell_count, layer_of, sea_level, share_a_side }
import ./shell { Tile }

// Water flows between two chambers that share a side.
pub spec fn flows(tiles: [Tile], a: Cell, b: Cell) -> Bool {
  tiles.size == cell_count and share_a_side(a, b) and tiles[a].is_chamber and tiles[b].is_chamber
}

pub spec data Passage { cells: List<Cell> }

pub spec fn Passage.links(self, tiles: [Tile], from: Cell, to: Cell) -> Bool {
  @cells.size > 0
    and @cells[0] == from
    and @cells[@cells.size - 1] == to
    and every step in 1..@cells.size { flows(tiles, @cells[step - 1], @cells[step]) }
}

// A door, or anything solid, is only connected to itself.
pub spec fn are_connected(tiles: [Tile], from: Cell, to: Cell) -> Bool {
  claim if result and from != to {
    tiles.size == cell_count and tiles[from].is_chamber and tiles[to].is_chamber
  }

  any passage: Passage { passage.links(tiles, from, to) }
}

pub spec fn reaches_layer(tiles: [Tile], cell: Cell, layer: Level) -> Bool {
  any other: Cell {
    are_connected(tiles, cell, other) and layer_of(other) == layer
  }
}

// The cell's neighborhood reaches this layer, and none above it.
pub spec fn tops_out_at(tiles: [Tile], cell: Cell, layer: Level) -> Bool {
  reaches_layer(tiles, cell, layer) and every other: Cell {
    if are_connected(tiles, cell, other) { layer <= layer_of(other) }
  }
}

pub spec fn lets_sea_up(tiles: [Tile]) -> Bool {
  tiles.size == cell_count and any sea: Cell {
    tiles[sea] == :sea and any other: Cell {
      are_connected(tiles, sea, other) and layer_of(other) < sea_level
    }
  }
}

// The cell is two or more layers under the top of its neighborhood.
pub spec fn is_too_deep(tiles: [Tile], cell: Cell) -> Bool {
  any top: Cell {
    are_connected(tiles, cell, top) and layer_of(top) <= layer_of(cell) - 2
  }
}

pub spec fn is_even(tiles: [Tile], levels: [Level]) -> Bool {
  levels.size == cell_count and every a: Cell {
    every b: Cell {
      if flows(tiles, a, b) { levels[a] == levels[b] }
    }
  }
}

pub proof fn reaches_its_own_layer(tiles: [Tile], cell: Cell) {
  claim are_connected(tiles, cell, cell) and reaches_layer(tiles, cell, layer_of(cell))

  prove Passage { cells: [cell] }.links(tiles, cell, cell)
}

pub proof fn reaches_what_its_neighbor_does(
  tiles: [Tile],
  cell: Cell,
  neighbor: Cell,
  layer: Level,
) {
  require flows(tiles, cell, neighbor) and reaches_layer(tiles, neighbor, layer)
  claim reaches_layer(tiles, cell, layer)

  prove every top: Cell {
    every passage: Passage {
      if passage.links(tiles, neighbor, top) { are_connected(tiles, cell, top) }
    }
  } by {
    prove Passage { cells: [cell] + passage.cells }.links(tiles, cell, top)
  }
}

// If no two chambers that share a side differ, then no two that are connected do.
pub proof fn is_even_throughout(tiles: [Tile], levels: [Level]) {
  require is_even(tiles, levels)
  claim every a: Cell {
    every b: Cell {
      if are_connected(tiles, a, b) { levels[a] == levels[b] }
    }
  }

  prove every a: Cell {
    every b: Cell {
      every passage: Passage {
        if passage.links(tiles, a, b) { levels[a] == levels[b] }
      }
    }
  } by {
    is_even_along(tiles, levels, passage, a, b, passage.cells.size - 1)
  }
}

proof fn is_even_along(
  tiles: [Tile],
  levels: [Level],
  passage: Passage,
  a: Cell,
  b: Cell,
  step: Int,
) {
  require is_even(tiles, levels) and passage.links(tiles, a, b) and 0 <= step < passage.cells.size
  claim levels[passage.cells[step]] == levels[a]

  if step > 0 { is_even_along(tiles, levels, passage, a, b, step - 1) }
}

pub proof fn passages_go_on(tiles: [Tile], start: Cell, here: Cell) {
  require are_connected(tiles, start, here)
  claim every next: Cell {
    if flows(tiles, here, next) { are_connected(tiles, start, next) }
  }

  prove every next: Cell {
    every passage: Passage {
      if passage.links(tiles, start, here) and flows(tiles, here, next) {
        are_connected(tiles, start, next)
      }
    }
  } by {
    prove Passage { cells: passage.cells + [next] }.links(tiles, start, next)
  }
}

// No water flows from this cell out of those that are inside.
pub spec fn is_sealed_at(tiles: [Tile], inside: [Bool], cell: Cell) -> Bool {
  inside.size == cell_count and every other: Cell {
    if inside[cell] and flows(tiles, cell, other) { inside[other] }
  }
}

pub proof fn no_passage_leaves(tiles: [Tile], inside: [Bool], start: Cell) {
  require inside.size == cell_count and inside[start]
  require every cell: Cell { is_sealed_at(tiles, inside, cell) }
  claim every end: Cell {
    if are_connected(tiles, start, end) { inside[end] }
  }
}
