// The player's tools: what each one costs, and when it's refused.
import ./city { City }
import ./grid { Cell, Level, cell_count, layer_of, neighbors }
import ./habitat { Danger, Habitat }
import ./reach
import ./shell { Fault, Tile }

pub table Tool | makes: Tile | price: Size {
  melt         | :hollow     | 0
  door         | :door       | 8
  nursery      | :nursery    | 12
  farm         | :farm       | 6
  window       | :window     | 300
  refreeze     | :ice        | 0
}

// A fitting can go straight into ice, for the price of melting it too.
pub table works_on(tool: Tool, tile: Tile) -> Bool {
  _         | :sea or :stone or :salt => false
  :melt     | :ice or :door           => true
  :melt     | _                       => false
  :refreeze | :ice                    => false
  :refreeze | _                       => true
  _         | :ice or :hollow         => true
  _         | _                       => false
}

// The ice gets colder toward the sky.
pub table melting_cost(layer: Level) -> Size {
  8    => 2
  7    => 4
  6    => 8
  5    => 14
  4    => 22
  3    => 32
  2    => 44
  else => 60
}

pub fn relic_reward(layer: Level) -> Size { 5 * melting_cost(layer) }

pub type Obstacle = wrong_tile(Tile) | out_of_reach | too_little_warmth(cost: Size)

// What would come of using a tool.
pub data Plan { habitat: Habitat, cost: Size, reward: Size }

// Looks at everything but whether the city can pay, so that the page can show a price to save for.
pub fn plan(town: City, tool: Tool, cell: Cell) -> Plan fails Obstacle | Fault | Danger {
  claim if succeeds { result.habitat == town.habitat.with_tile(cell, tool.makes) }

  tile = town.habitat.shell.tile(cell)
  if not works_on(tool, tile) { fail Obstacle.wrong_tile(tile) }

  // The cold does the refreezing by itself, so a mistake can be mended wherever it is.
  if tool != :refreeze and not work_sites(town.habitat)[cell] { fail Obstacle.out_of_reach }

  changed = town.habitat.with_tile(cell, tool.makes)
  melting = if tile == :ice { melting_cost(layer_of(cell)) } else { 0 }

  // Each farm at a pressure costs more than the one before.
  earlier = if tool == :farm { town.generation(changed.shell.level(cell)).farms } else { 0 }
  reward = if town.relics.has(cell) { relic_reward(layer_of(cell)) } else { 0 }
  Plan { habitat: changed, cost: melting + tool.price * (earlier + 1), reward }
}

pub fn build(edit town: City, tool: Tool, cell: Cell) fails Obstacle | Fault | Danger {
  claim if fails { identical(town, old town) }
  claim if succeeds {
    town.habitat == (old town).habitat.with_tile(cell, tool.makes)
  }

  claim if plan(old town, tool, cell) returns planned {
    succeeds == (planned.cost <= (old town).warmth)
      and (fails or town.warmth == (old town).warmth - planned.cost + planned.reward)
  }

  planned = plan(town, tool, cell)
  if planned.cost > town.warmth { fail Obstacle.too_little_warmth(planned.cost) }

  town.habitat = planned.habitat
  town.warmth = town.warmth - planned.cost + planned.reward
  if town.relics.has(cell) {
    town.relics.retain(other => other != cell)
    town.record(:relic_found(layer_of(cell)))
  }
}

// The cells that are worth pointing out for a tool. The pressure may still rule some of them out.
pub fn sites_for(town: City, tool: Tool) -> List<Cell> {
  if tool == :refreeze { return [] }
  var cells = List<Cell>()
  for cell, is_site in work_sites(town.habitat) {
    if tool == :window and grid.row_of(cell) > 0 { continue }
    if is_site and works_on(tool, town.habitat.shell.tile(cell)) { cells.push(cell) }
  }

  cells
}

// For each cell, whether a grown resident can get to it or beside it.
fn work_sites(home: Habitat) -> List<Bool> {
  var sites = List.filled(cell_count, false)
  var searched = Set<(Level, Cell)>()
  for one in home.residents {
    // Those of one generation who can reach each other can reach the same places.
    if one.stage() != :grown or searched.has((one.home, one.at)) { continue }
    for cell, route in reach.routes(home.shell, one) {
      if route.is_empty() { continue }
      searched.add((one.home, cell))
      sites[cell] = true
      for other in neighbors(cell) { sites[other] = true }
    }
  }

  sites
}
