// When a hearth is lit, and what it pays. Both are worked out from the city as it stands.
import ./food
import ./grid { Cell, Level, cell_count, sea_level, top_level }
import ./habitat { Habitat }
import ./reach
import ./shell { Shell }
import ./wish { Wish, fittings_in, wish_of }

// Level 8 has no wish to grant, so all that can help a hearth there is to be higher.
pub type Need = nursery | farm | wish(Wish) | higher_level

// All that keeps a hearth in this chamber cold.
pub fn lacks(shell: Shell, cell: Cell) -> List<Need> {
  wanted = wish_of(shell.level(cell)) else return [:higher_level]
  inside = shell.neighborhood_of(cell)
  var needs = List<Need>()
  if fittings_in(shell, inside, :nursery).is_empty() { needs.push(:nursery) }
  if fittings_in(shell, inside, :farm).is_empty() { needs.push(:farm) }
  if not wish.is_granted(wanted, shell, inside) { needs.push(:wish(wanted)) }
  needs
}

pub fn lit_hearths(shell: Shell) -> List<Cell> {
  shell.cells_with(:hearth).filter(cell => lacks(shell, cell).is_empty())
}

// The levels that have a lit hearth, from the top down.
pub fn lit_levels(shell: Shell) -> List<Level> {
  lit = lit_hearths(shell)
  var levels = List<Level>()
  for level in top_level..=sea_level {
    if lit.any(cell => shell.level(cell) == level) { levels.push(level) }
  }

  levels
}

// Every chamber that shares a neighborhood with a lit hearth. Any hearth among them is lit too.
pub fn lit_chambers(shell: Shell) -> List<Cell> {
  var chambers = List<Cell>()
  for lit in lit_hearths(shell) {
    if chambers.has(lit) { continue }
    for cell, is_inside in shell.neighborhood_of(lit) {
      if is_inside { chambers.push(cell) }
    }
  }

  chambers
}

// What the hearths add to a tide's warmth.
pub fn extra_warmth(home: Habitat) -> Int {
  lit = lit_hearths(home.shell)
  var total = 0
  for level in top_level..=sea_level {
    total += extra_from(home, level, lit.filter(cell => home.shell.level(cell) == level))
  }

  total
}

fn extra_from(home: Habitat, level: Level, hearths: [Cell]) -> Int {
  if hearths.is_empty() { return 0 }
  grown = home.residents.filter(one => one.home == level and one.stage() == :grown)
  swimmer = grown.first() else return 0
  in_reach = reach.places_in_reach_of(home.shell, swimmer, hearths)
  warmed = grown.count(one => in_reach[one.at])
  (sea_level - level) * min(warmed, food.harvest(home.shell, level).food)
}
