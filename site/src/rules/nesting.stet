// Where a parent chooses to lay.
import ./grid { Cell, row_of }
import ./reach { can_reach, is_route, leads_to }
import ./resident { Resident }
import ./shell { Shell }

pub spec fn ends_in_nursery(shell: Shell, parent: Resident, route: [Cell]) -> Bool {
  is_route(shell, parent, route) and shell.tile(route[route.size - 1]) == :nursery
}

// This is a nursery, and the parent has no way at all to a higher one.
pub spec fn is_highest_nursery(shell: Shell, parent: Resident, cell: Cell) -> Bool {
  shell.tile(cell) == :nursery and every route: List<Cell> {
    if ends_in_nursery(shell, parent, route) { row_of(cell) <= row_of(route[route.size - 1]) }
  }
}

// There may be several of these, all in one row.
pub spec fn would_choose(shell: Shell, parent: Resident, cell: Cell) -> Bool {
  is_highest_nursery(shell, parent, cell) and can_reach(shell, parent, cell)
}

pub data Choice { nursery: Cell, route: List<Cell> }

// The highest nursery that the parent can reach, even if it's taken. Only among those in the same
// row do they prefer a free one, and then a near one.
pub fn choose(shell: Shell, parent: Resident, taken: [Cell]) -> Choice? {
  claim if result is some(choice) {
    is_highest_nursery(shell, parent, choice.nursery)
      and leads_to(shell, parent, choice.route, choice.nursery)
  }

  // They only wait for one that's taken if all the highest ones are.
  claim if result is some(choice) and taken.has(choice.nursery) {
    every cell: Cell {
      if would_choose(shell, parent, cell) { taken.has(cell) }
    }
  }

  claim if result is none {
    every route: List<Cell> { not ends_in_nursery(shell, parent, route) }
  }

  routes = reach.routes(shell, parent)
  in_reach = shell.cells_with(:nursery).filter(cell => not routes[cell].is_empty())
  nursery = try in_reach.min_by(cell => (row_of(cell), taken.has(cell), routes[cell].size))
  Choice { nursery, route: routes[nursery] }
}
