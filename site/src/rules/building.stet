// The player's tools: what each one costs, and when it's refused.
import ./city { City }
import ./food
import ./grid { Cell, Level, cell_count, layer_of, neighbors, share_a_side }
import ./habitat { Danger, Habitat }
import ./hearth
import ./reach
import ./resident { Resident }
import ./shell { Fault, Shell, Tile }

pub table Tool | makes: Tile | price: Size {
  melt         | :hollow     | 0
  door         | :door       | 8
  nursery      | :nursery    | 12
  farm         | :farm       | 6
  window       | :window     | 300
  refreeze     | :ice        | 0
  hearth       | :hearth     | 20
}

// A fitting can go straight into ice, for the price of melting it too.
pub table works_on(tool: Tool, tile: Tile) -> Bool {
  _         | :sea or :stone or :salt => false
  :melt     | :ice or :door           => true
  :melt     | _                       => false
  :refreeze | :ice                    => false
  :refreeze | _                       => true
  _         | :ice or :hollow         => true
  _         | _                       => false
}

claim every tool: Tool {
  every tile: Tile {
    works_on(tool, tile) == match tool {
      :melt => tile is :ice | :door
      :refreeze => tile is :hollow | :door | :nursery | :farm | :window | :hearth
      else => tile is :ice | :hollow
    }
  }
}

// The ice gets colder toward the sky.
pub table melting_cost(layer: Level) -> Size {
  8    => 2
  7    => 4
  6    => 8
  5    => 14
  4    => 22
  3    => 32
  2    => 44
  else => 60
}

pub fn relic_reward(layer: Level) -> Size { 5 * melting_cost(layer) }

pub type Obstacle = wrong_tile(Tile) | out_of_reach | too_little_warmth(cost: Size)

// What would come of using a tool.
pub data Plan { habitat: Habitat, cost: Size, reward: Size }

// Apart from its price, these are the only things that can stop a tool.
pub spec fn is_allowed(habitat: Habitat, tool: Tool, cell: Cell) -> Bool {
  works_on(tool, habitat.shell.tile(cell))
    and (tool == :refreeze or has_a_worker(habitat.shell, habitat.residents, cell))
    and habitat.can_take(cell, tool.makes)
}

// The tool's price, which for a farm is multiplied by its place among those at its pressure, and
// the melting if the cell is still ice.
pub spec fn cost_of(habitat: Habitat, tool: Tool, cell: Cell) -> Int {
  level = habitat.shell.after(cell, tool.makes).level(cell)
  fitting = if tool == :farm {
    Tool.farm.price * (food.farms_at(habitat.shell, level) + 1)
  } else {
    tool.price
  }

  fitting + (if habitat.shell.tile(cell) == :ice { melting_cost(layer_of(cell)) } else { 0 })
}

pub spec fn can_build(town: City, tool: Tool, cell: Cell) -> Bool {
  is_allowed(town.habitat, tool, cell) and cost_of(town.habitat, tool, cell) <= town.warmth
}

// Looks at everything but whether the city can pay, so that the page can show a price to save for.
pub fn plan(town: City, tool: Tool, cell: Cell) -> Plan fails Obstacle | Fault | Danger {
  claim if succeeds { result.habitat == town.habitat.with_tile(cell, tool.makes) }
  claim succeeds == is_allowed(town.habitat, tool, cell)
  claim if succeeds { result.cost == cost_of(town.habitat, tool, cell) }
  claim if succeeds {
    result.reward == (if town.relics.has(cell) { 5 * melting_cost(layer_of(cell)) } else { 0 })
  }

  claim if fails Danger(danger) { town.habitat.would_suffer(danger, cell, tool.makes) }
  claim if fails Obstacle.out_of_reach {
    not has_a_worker(town.habitat.shell, town.habitat.residents, cell)
  }

  tile = town.habitat.shell.tile(cell)
  if not works_on(tool, tile) { fail Obstacle.wrong_tile(tile) }

  // The cold does the refreezing by itself, so a mistake can be mended wherever it is.
  if tool != :refreeze and not work_sites(town.habitat)[cell] { fail Obstacle.out_of_reach }

  changed = town.habitat.with_tile(cell, tool.makes)
  melting = if tile == :ice { melting_cost(layer_of(cell)) } else { 0 }

  // Each farm at a pressure costs more than the one before.
  earlier = if tool == :farm { town.generation(changed.shell.level(cell)).farms } else { 0 }
  reward = if town.relics.has(cell) { relic_reward(layer_of(cell)) } else { 0 }
  Plan { habitat: changed, cost: melting + tool.price * (earlier + 1), reward }
}

pub fn build(edit town: City, tool: Tool, cell: Cell) fails Obstacle | Fault | Danger {
  claim if fails { identical(town, old town) }
  claim if succeeds {
    town.habitat == (old town).habitat.with_tile(cell, tool.makes)
  }

  claim if plan(old town, tool, cell) returns planned {
    succeeds == (planned.cost <= (old town).warmth)
      and (fails or town.warmth == (old town).warmth - planned.cost + planned.reward)
  }

  claim succeeds == can_build(old town, tool, cell)

  // The harm: no tool leaves anyone unsafe, or touches another cell, or the sea, stone or salt.
  claim town.habitat.residents == old town.habitat.residents
  claim every one in town.habitat.residents { habitat.is_safe_in(town.habitat.shell, one) }
  claim every other: Cell {
    was = (old town).habitat.shell.tile(other)
    if other != cell or was is :sea | :stone | :salt { town.habitat.shell.tile(other) == was }
  }

  // A mistake can be mended with no warmth and nobody near, as long as that's safe.
  claim if tool == :refreeze and works_on(tool, (old town).habitat.shell.tile(cell)) {
    succeeds == (old town).habitat.can_take(cell, :ice) and town.warmth >= old town.warmth
  }

  // A relic pays once.
  claim if succeeds {
    every other: Cell {
      town.relics.has(other) == (other != cell and (old town).relics.has(other))
    }
  }

  planned = plan(town, tool, cell)
  if planned.cost > town.warmth { fail Obstacle.too_little_warmth(planned.cost) }

  town.habitat = planned.habitat
  town.warmth = town.warmth - planned.cost + planned.reward
  if town.relics.has(cell) {
    town.relics.retain(other => other != cell)
    town.record(:relic_found(layer_of(cell)))
  }

  record_first_hearths(edit town)
}

// Only a cut can light a hearth for the first time.
fn record_first_hearths(edit town: City) {
  for level in hearth.lit_levels(town.habitat.shell) {
    is_told = town.chronicle.any(entry => entry.event == :hearth_lit(level))
    if not is_told { town.record(:hearth_lit(level)) }
  }
}

// The cells that are worth pointing out for a tool. The pressure may still rule some of them out.
pub fn sites_for(town: City, tool: Tool) -> List<Cell> {
  claim every cell: Cell {
    result.has(cell)
      == (tool != :refreeze
        and (tool != :window or grid.row_of(cell) == 0)
        and works_on(tool, town.habitat.shell.tile(cell))
        and has_a_worker(town.habitat.shell, town.habitat.residents, cell))
  }

  if tool == :refreeze { return [] }
  var cells = List<Cell>()
  for cell, is_site in work_sites(town.habitat) {
    if tool == :window and grid.row_of(cell) > 0 { continue }
    if is_site and works_on(tool, town.habitat.shell.tile(cell)) { cells.push(cell) }
  }

  cells
}

pub spec fn is_at_or_beside(place: Cell, cell: Cell) -> Bool {
  opaque

  place == cell or share_a_side(place, cell)
}

pub spec fn can_get_beside(shell: Shell, one: Resident, cell: Cell) -> Bool {
  any place: Cell {
    reach.can_reach(shell, one, place) and is_at_or_beside(place, cell)
  }
}

pub spec fn has_a_worker(shell: Shell, residents: [Resident], cell: Cell) -> Bool {
  any one in residents { one.stage() == :grown and can_get_beside(shell, one, cell) }
}

// For each cell, whether a grown resident can get to it or beside it.
fn work_sites(habitat: Habitat) -> List<Bool> {
  claim result.size == cell_count
  claim every cell: Cell {
    result[cell] == has_a_worker(habitat.shell, habitat.residents, cell)
  }

  var sites = List.filled(cell_count, false)
  var searched = Set<(Level, Cell)>()
  for who, one in habitat.residents {
    invariant every cell: Cell {
      if sites[cell] { has_a_worker(habitat.shell, habitat.residents, cell) }
    }

    // Someone is only skipped if all of their sites have been marked already.
    invariant every other, peer in habitat.residents {
      if peer.stage() == :grown and (other < who or searched.has((peer.home, peer.at))) {
        every cell: Cell {
          if can_get_beside(habitat.shell, peer, cell) { sites[cell] }
        }
      }
    }

    // Those of one generation who can reach each other can reach the same places.
    if one.stage() != :grown or searched.has((one.home, one.at)) { continue }
    add_sites(habitat.shell, one, edit sites, edit searched)
  }

  sites
}

fn add_sites(
  shell: Shell,
  one: Resident,
  edit sites: List<Bool>,
  edit searched: Set<(Level, Cell)>,
) {
  proved require sites.size == cell_count
  claim sites.size == cell_count
  claim every cell: Cell {
    sites[cell] == ((old sites)[cell] or can_get_beside(shell, one, cell))
  }

  claim every peer: Resident {
    if peer.stage() == one.stage()
        and searched.has((peer.home, peer.at))
        and not (old searched).has((peer.home, peer.at)) {
      every cell: Cell {
        if can_get_beside(shell, peer, cell) { sites[cell] }
      }
    }
  }

  routes = reach.routes(shell, one)
  for cell, route in routes {
    invariant every site: Cell {
      sites[site]
        == ((old sites)[site] or any place in 0..cell {
          not routes[place].is_empty() and is_at_or_beside(place, site)
        })
    }

    invariant every (level, place) in searched {
      (old searched).has((level, place)) or (level == one.home and not routes[place].is_empty())
    }

    if route.is_empty() { continue }
    searched.add((one.home, cell))
    mark_around(edit sites, cell)
  }
}

fn mark_around(edit sites: List<Bool>, place: Cell) {
  proved require sites.size == cell_count
  claim sites.size == cell_count
  claim every cell: Cell {
    sites[cell] == ((old sites)[cell] or is_at_or_beside(place, cell))
  }

  sites[place] = true
  for other in neighbors(place) { sites[other] = true }
}
