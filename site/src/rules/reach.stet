// Where a resident can get to, and by what way.
import ./grid { Cell, cell_count, neighbors }
import ./resident { Resident }
import ./shell { Shell }

// A route starts where the swimmer is, and goes a cell at a time through places that they can bear.
pub spec fn is_route(shell: Shell, swimmer: Resident, route: [Cell]) -> Bool {
  route.size > 0 and route[0] == swimmer.at and every step in 1..route.size {
    neighbors(route[step - 1]).has(route[step]) and swimmer.can_enter(shell, route[step])
  }
}

pub spec fn leads_to(shell: Shell, swimmer: Resident, route: [Cell], end: Cell) -> Bool {
  is_route(shell, swimmer, route) and route[route.size - 1] == end
}

pub spec fn can_reach(shell: Shell, swimmer: Resident, cell: Cell) -> Bool {
  any route: List<Cell> { leads_to(shell, swimmer, route, cell) }
}

// For each cell, a shortest route to it, or an empty list if there's none.
pub fn routes(shell: Shell, swimmer: Resident) -> List<List<Cell>> {
  claim are_routes(shell, swimmer, result)
  claim every cell: Cell { result[cell].is_empty() != can_reach(shell, swimmer, cell) }

  // No place is missed, however it could be reached.
  claim every route: List<Cell> {
    if is_route(shell, swimmer, route) { not result[route[route.size - 1]].is_empty() }
  }

  // Anyone of their generation who's in one of these places can reach no others.
  claim every peer: Resident { covers_peer(shell, swimmer, result, peer) }
  claim terminates
  claim never panics

  var found = List.filled(cell_count, List<Cell>())
  found[swimmer.at] = [swimmer.at]
  var waiting: List<Cell> = [swimmer.at]
  while not waiting.is_empty() {
    invariant every cell in waiting { not found[cell].is_empty() }
    invariant every cell in 0..cell_count {
      waiting.has(cell) or is_explored(shell, swimmer, found, cell)
    }

    decreases searches_left(found, waiting)

    here = waiting.remove(0)
    spread(shell, swimmer, here, edit found, edit waiting)
  }

  prove every peer: Resident {
    every route: List<Cell> {
      if are_alike(swimmer, peer)
          and not found[peer.at].is_empty()
          and is_route(shell, peer, route) {
        not found[route[route.size - 1]].is_empty()
      }
    }
  } by {
    route_stays_in(shell, swimmer, found, peer, route, route.size - 1)
  }

  found
}

// For each cell, whether someone like this swimmer could get from there to one of these ends. A
// route can be swum both ways, so this searches from the ends, and not once for each swimmer.
pub fn places_in_reach_of(shell: Shell, swimmer: Resident, ends: [Cell]) -> List<Bool> {
  proved require every end in ends { swimmer.can_enter(shell, end) }
  claim result.size == cell_count
  claim every peer: Resident {
    if are_alike(swimmer, peer) and peer.can_enter(shell, peer.at) {
      result[peer.at] == any end in ends { can_reach(shell, peer, end) }
    }
  }

  var places = List.filled(cell_count, false)
  for end in ends {
    invariant every peer: Resident {
      if are_alike(swimmer, peer) and peer.can_enter(shell, peer.at) {
        if places[peer.at] {
          any other in ends { can_reach(shell, peer, other) }
        } else {
          every cell: Cell { not places[cell] or not can_reach(shell, peer, cell) }
        }
      }
    }

    if places[end] { continue }
    found = places_around(shell, Resident { ..swimmer, at: end })
    places = List.filled_by(cell_count, cell => places[cell] or found[cell])
  }

  places
}

// The places that a swimmer can reach, which are also those from which a peer could reach them.
fn places_around(shell: Shell, swimmer: Resident) -> List<Bool> {
  proved require swimmer.can_enter(shell, swimmer.at)
  claim result.size == cell_count and result[swimmer.at]
  claim every peer: Resident {
    if are_alike(swimmer, peer) and result[peer.at] { can_reach(shell, peer, swimmer.at) }
  }

  claim every peer: Resident {
    every cell: Cell {
      if are_alike(swimmer, peer)
          and peer.can_enter(shell, peer.at)
          and result[cell]
          and can_reach(shell, peer, cell) {
        result[peer.at]
      }
    }
  } by {
    goes_both_ways(shell, peer, Resident { ..peer, at: cell })
  }

  routes(shell, swimmer).map(route => not route.is_empty())
}

proof fn goes_both_ways(shell: Shell, one: Resident, other: Resident) {
  require are_alike(one, other) and one.can_enter(shell, one.at) and can_reach(shell, one, other.at)
  claim can_reach(shell, other, one.at)

  prove every route: List<Cell> {
    if leads_to(shell, one, route, other.at) { can_reach(shell, other, one.at) }
  } by {
    prove leads_to(shell, other, route.reversed(), one.at)
  }
}

// Extends the route to `here` into each neighbor that has none yet.
fn spread(
  shell: Shell,
  swimmer: Resident,
  here: Cell,
  edit found: List<List<Cell>>,
  edit waiting: List<Cell>,
) {
  proved require are_routes(shell, swimmer, found) and not found[here].is_empty()
  claim are_routes(shell, swimmer, found) and is_explored(shell, swimmer, found, here)
  claim every cell: Cell {
    if not (old found)[cell].is_empty() { not found[cell].is_empty() }
  }

  claim every cell: Cell {
    waiting.has(cell)
      == ((old waiting).has(cell) or found[cell].is_empty() != (old found)[cell].is_empty())
  }

  claim searches_left(found, waiting) == searches_left(old found, old waiting)

  for cell in neighbors(here) {
    if found[cell].is_empty() and swimmer.can_enter(shell, cell) {
      found[cell] = found[here] + [cell]
      waiting.push(cell)
    }
  }
}

// Each cell waits once at most, which is why the search ends.
spec fn searches_left(found: [List<Cell>], waiting: [Cell]) -> Int {
  found.count(route => route.is_empty()) + waiting.size
}

pub spec fn are_routes(shell: Shell, swimmer: Resident, found: [List<Cell>]) -> Bool {
  found.size == cell_count and not found[swimmer.at].is_empty() and every cell in 0..cell_count {
    found[cell].is_empty() or leads_to(shell, swimmer, found[cell], cell)
  }
}

pub spec fn are_alike(a: Resident, b: Resident) -> Bool {
  a.home == b.home and a.stage() == b.stage()
}

pub spec fn covers_peer(
  shell: Shell,
  swimmer: Resident,
  found: [List<Cell>],
  peer: Resident,
) -> Bool {
  found.size == cell_count
    and if are_alike(swimmer, peer) and not found[peer.at].is_empty() {
      every cell: Cell {
        if can_reach(shell, peer, cell) { not found[cell].is_empty() }
      }
    }
}

// If there's a route to this cell, there's one to each neighbor that can be entered.
spec fn is_explored(shell: Shell, swimmer: Resident, found: [List<Cell>], cell: Cell) -> Bool {
  found[cell].is_empty() or every other in neighbors(cell) {
    if swimmer.can_enter(shell, other) { not found[other].is_empty() }
  }
}

// Once every cell is explored, no step of any route can leave the cells that were found.
proof fn route_stays_in(
  shell: Shell,
  swimmer: Resident,
  found: [List<Cell>],
  peer: Resident,
  route: [Cell],
  step: Int,
) {
  require are_routes(shell, swimmer, found)
    and is_route(shell, peer, route)
    and 0 <= step < route.size
  require are_alike(swimmer, peer) and not found[peer.at].is_empty()
  require every cell in 0..cell_count { is_explored(shell, swimmer, found, cell) }
  claim not found[route[step]].is_empty()

  if step > 0 { route_stays_in(shell, swimmer, found, peer, route, step - 1) }
}
