// What each level wishes that its neighborhoods had.
import ./food
import ./grid { Cell, Level, cell_count, column_of, columns, row_of }
import ./shell { Shell, Tile }

pub type Wish = square | street | salt_garden | tower | twin_cradles | great_hall | view

pub table wish_of(level: Level) -> Wish? {
  8    => none
  7    => :square
  6    => :street
  5    => :salt_garden
  4    => :tower
  3    => :twin_cradles
  2    => :great_hall
  else => :view
}

// Here and below, `inside` says for each cell whether it's in the neighborhood.
pub fn is_granted(wanted: Wish, shell: Shell, inside: [Bool]) -> Bool {
  require inside.size == cell_count

  match wanted {
    :square => has_block(inside, across: 2, down: 2)
    :street => has_block(inside, across: 5, down: 1)
    :tower => has_block(inside, across: 1, down: 4)
    :great_hall => inside.count(is_in => is_in) >= 8
    :view => not fittings_in(shell, inside, :window).is_empty()
    :salt_garden => {
      salted = fittings_in(shell, inside, :farm)
        .filter(farm => food.yield_at(shell, farm) == food.salted_farm_yield)
      salted.size >= 2
    }
    :twin_cradles => {
      nurseries = fittings_in(shell, inside, :nursery)
      nurseries.any(a => nurseries.any(b => a != b and row_of(a) == row_of(b)))
    }
  }
}

pub fn fittings_in(shell: Shell, inside: [Bool], tile: Tile) -> List<Cell> {
  require inside.size == cell_count

  shell.cells_with(tile).filter(cell => inside[cell])
}

fn has_block(inside: [Bool], across: Int, down: Int) -> Bool {
  require inside.size == cell_count

  any corner in 0..cell_count {
    column_of(corner) + across <= columns
      and row_of(corner) + down <= grid.rows
      and every y in 0..down {
        every x in 0..across { inside[corner + y * columns + x] }
      }
  }
}
