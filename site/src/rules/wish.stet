// What each level wishes that its neighborhoods had.
import ./food
import ./grid { Cell, Level, cell_count, column_of, columns, row_of }
import ./shell { Shell, Tile }

pub type Wish = square | street | salt_garden | tower | twin_cradles | great_hall | view

pub table wish_of(level: Level) -> Wish? {
  8    => none
  7    => :square
  6    => :street
  5    => :salt_garden
  4    => :tower
  3    => :twin_cradles
  2    => :great_hall
  else => :view
}

pub spec fn holds(shell: Shell, start: Cell, cell: Cell, tile: Tile) -> Bool {
  shell.connects(start, cell) and shell.tile(cell) == tile
}

// The neighborhood of `start` covers a whole rectangle of this size.
pub spec fn covers_block(shell: Shell, start: Cell, across: Int, down: Int) -> Bool {
  opaque

  any corner: Cell {
    column_of(corner) + across <= 15 and row_of(corner) + down <= 24 and every cell: Cell {
      if 0 <= column_of(cell) - column_of(corner) < across
          and 0 <= row_of(cell) - row_of(corner) < down {
        shell.connects(start, cell)
      }
    }
  }
}

pub spec fn is_met(wanted: Wish, shell: Shell, start: Cell) -> Bool {
  opaque

  match wanted {
    :square => covers_block(shell, start, 2, 2)
    :street => covers_block(shell, start, 5, 1)
    :tower => covers_block(shell, start, 1, 4)
    :great_hall => range_list(0, cell_count).count(cell => shell.connects(start, cell)) >= 8
    :view => any cell: Cell { holds(shell, start, cell, :window) }
    :salt_garden => any a: Cell {
      any b: Cell {
        a != b
          and holds(shell, start, a, :farm)
          and holds(shell, start, b, :farm)
          and food.is_beside_salt(shell, a)
          and food.is_beside_salt(shell, b)
      }
    }
    :twin_cradles => any a: Cell {
      any b: Cell {
        a != b
          and row_of(a) == row_of(b)
          and holds(shell, start, a, :nursery)
          and holds(shell, start, b, :nursery)
      }
    }
  }
}

pub spec fn is_neighborhood(shell: Shell, start: Cell, inside: [Bool]) -> Bool {
  inside.size == cell_count and every cell: Cell { inside[cell] == shell.connects(start, cell) }
}

// Here and below, `inside` says for each cell whether it's in the neighborhood.
pub fn is_granted(wanted: Wish, shell: Shell, start: Cell, inside: [Bool]) -> Bool {
  proved require is_neighborhood(shell, start, inside)
  claim result == is_met(wanted, shell, start)

  match wanted {
    :square => has_block(shell, start, inside, across: 2, down: 2)
    :street => has_block(shell, start, inside, across: 5, down: 1)
    :tower => has_block(shell, start, inside, across: 1, down: 4)
    :great_hall => inside.count(is_in => is_in) >= 8
    :view => not fittings_in(shell, inside, :window).is_empty()
    :salt_garden => {
      salted = fittings_in(shell, inside, :farm)
        .filter(farm => food.yield_at(shell, farm) == food.salted_farm_yield)
      salted.any(a => salted.any(b => a != b))
    }
    :twin_cradles => {
      nurseries = fittings_in(shell, inside, :nursery)
      nurseries.any(a => nurseries.any(b => a != b and row_of(a) == row_of(b)))
    }
  }
}

pub fn fittings_in(shell: Shell, inside: [Bool], tile: Tile) -> List<Cell> {
  require inside.size == cell_count
  claim every cell: Cell {
    result.has(cell) == (inside[cell] and shell.tile(cell) == tile)
  }

  shell.cells_with(tile).filter(cell => inside[cell])
}

fn has_block(shell: Shell, start: Cell, inside: [Bool], across: Int, down: Int) -> Bool {
  proved require is_neighborhood(shell, start, inside) and across > 0 and down > 0
  claim result == covers_block(shell, start, across, down)

  any corner in 0..cell_count {
    inside[corner]
      and column_of(corner) + across <= columns
      and row_of(corner) + down <= grid.rows
      and every cell in corner..(row_of(corner) + down) * columns {
        inside[cell] or not (0 <= column_of(cell) - column_of(corner) < across)
      }
  }
}
