// Where the page looks: when it opens, and for the ending.
import ./grid { Cell, cell_count, column_of, row_of }
import ./habitat { Habitat }

// Where the action is, for a player who comes back to a city.
pub fn highest_resident(habitat: Habitat) -> Cell {
  habitat.residents.map(one => one.at).min() else cell_count - 1
}

// Whom the ending is about, and the cell that it shows them in.
pub data Stargazing { who: Size, lookout: Cell }

pub fn stargazing(habitat: Habitat) -> Stargazing? {
  claim result?.who == habitat.stargazer
  claim if result is some(found) { found.lookout == lookout(habitat, found.who) }

  who = try habitat.stargazer
  Stargazing { who, lookout: lookout(habitat, who) }
}

// Where the ending shows the stargazer, who may have swum off since. It's the nearest window, or
// where they are if there's none left.
fn lookout(habitat: Habitat, stargazer: Size) -> Cell {
  require stargazer < habitat.residents.size
  spec place = habitat.residents[stargazer].at
  claim if any cell: Cell { habitat.shell.tile(cell) == :window } {
    habitat.shell.tile(result) == :window
  } else {
    result == place
  }

  claim if habitat.shell.tile(place) == :window { result == place }

  at = habitat.residents[stargazer].at
  habitat.shell.cells_with(:window).min_by(cell => distance(cell, at)) else at
}

fn distance(a: Cell, b: Cell) -> Int {
  (row_of(a) - row_of(b)).abs() + (column_of(a) - column_of(b)).abs()
}
