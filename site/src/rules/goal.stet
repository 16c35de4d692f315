// The next thing that the city needs on its way up.
import ./building { Tool }
import ./city { City }
import ./grid { Level, cell_count, sea_level, top_level }
import ./habitat { Habitat }
import ./hearth
import ./nesting
import ./reach
import ./resident { Resident }
import ./shell { Shell }

pub type Goal =
  | open_way(Level)
  | fit_nursery(Level)
  | fit_farm(Level)
  | await_parent(Level)
  | raise_young(Level)
  | fit_window
  | await_stargazer
  | done

// The lowest pressure that anyone calls home.
pub fn frontier(habitat: Habitat) -> Level {
  habitat.residents.map(one => one.home).min() else sea_level
}

pub fn next_goal(town: City) -> Goal {
  if town.habitat.stargazer is not none { return :done }
  shell = town.habitat.shell
  newest = frontier(town.habitat)
  pioneers = town.habitat.residents.filter(one => one.home == newest and one.stage() == :grown)
  if pioneers.is_empty() { return :raise_young(newest) }
  if newest <= top_level + 1 {
    return if pioneers.any(one => reaches_window(shell, one)) {
      :await_stargazer
    } else {
      :fit_window
    }
  }

  next = newest - 1
  if not pioneers.any(one => reaches_chamber(shell, one, next)) { return :open_way(next) }
  if not pioneers.any(one => would_lay_at(shell, one, next)) { return :fit_nursery(next) }
  if town.generation(next).has_spare_food() { :await_parent(next) } else { :fit_farm(next) }
}

// If this goal leaves the player waiting, the highest level so far that has no lit hearth.
pub fn hearth_to_suggest(town: City, next: Goal) -> Level? {
  highest = match next {
    :await_parent(level) | :raise_young(level) => level
    :fit_window if town.warmth < Tool.window.price => frontier(town.habitat)
    else => return none
  }

  lit = hearth.lit_levels(town.habitat.shell)
  for level in highest..sea_level {
    if not lit.has(level) { return level }
  }

  none
}

fn reaches_window(shell: Shell, one: Resident) -> Bool {
  routes = reach.routes(shell, one)
  shell.cells_with(:window).any(cell => not routes[cell].is_empty())
}

fn reaches_chamber(shell: Shell, one: Resident, level: Level) -> Bool {
  routes = reach.routes(shell, one)
  any cell in 0..cell_count {
    shell.tile(cell).is_chamber and shell.level(cell) == level and not routes[cell].is_empty()
  }
}

fn would_lay_at(shell: Shell, parent: Resident, level: Level) -> Bool {
  others = shell.cells_with(:nursery).filter(cell => shell.level(cell) != level)
  nesting.choose(shell, parent, others) is some(choice) and shell.level(choice.nursery) == level
}
