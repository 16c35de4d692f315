// When a hearth is lit, and what it pays. Both are worked out from the city as it stands.
import ./food
import ./grid { Cell, Level, cell_count, sea_level, top_level }
import ./habitat { Habitat }
import ./reach
import ./shell { Shell }
import ./wish { Wish, fittings_in, wish_of }
import ./resident { Resident }

// Level 8 has no wish to grant, so all that can help a hearth there is to be higher.
pub type Need = nursery | farm | wish(Wish) | higher_level

// The neighborhood of this chamber has a nursery, a farm and its level's wish.
pub spec fn is_content(shell: Shell, cell: Cell) -> Bool {
  opaque

  wish_of(shell.level(cell)) is some(wanted)
    and (any other: Cell { wish.holds(shell, cell, other, :nursery) })
    and (any other: Cell { wish.holds(shell, cell, other, :farm) })
    and wish.is_met(wanted, shell, cell)
}

pub spec fn is_lit_at(shell: Shell, cell: Cell, level: Level) -> Bool {
  shell.tile(cell) == :hearth and shell.level(cell) == level and is_content(shell, cell)
}

pub spec fn has_lit_hearth(shell: Shell, level: Level) -> Bool {
  any cell: Cell { is_lit_at(shell, cell, level) }
}

pub spec fn is_warmed(shell: Shell, one: Resident) -> Bool {
  opaque

  any cell: Cell {
    is_lit_at(shell, cell, one.home) and reach.can_reach(shell, one, cell)
  }
}

pub spec fn extra_at(habitat: Habitat, level: Level) -> Int {
  opaque

  warmed = habitat.residents.count(
    one => one.home == level and one.stage() == :grown and is_warmed(habitat.shell, one)
  )
  (8 - level) * min(warmed, food.mouths_fed(habitat.shell, level))
}

pub spec fn extra_due(habitat: Habitat) -> Int {
  range_list(1, 9).sum(level => extra_at(habitat, level))
}

// All that keeps a hearth in this chamber cold.
pub fn lacks(shell: Shell, cell: Cell) -> List<Need> {
  claim result.is_empty() == is_content(shell, cell)
  claim if shell.level(cell) == 8 { not result.is_empty() }

  wanted = wish_of(shell.level(cell)) else return [:higher_level]
  inside = shell.neighborhood_of(cell)
  var needs = List<Need>()
  if fittings_in(shell, inside, :nursery).is_empty() { needs.push(:nursery) }
  if fittings_in(shell, inside, :farm).is_empty() { needs.push(:farm) }
  if not wish.is_granted(wanted, shell, cell, inside) { needs.push(:wish(wanted)) }
  needs
}

pub fn lit_hearths(shell: Shell) -> List<Cell> {
  claim every cell: Cell {
    result.has(cell) == is_lit_at(shell, cell, shell.level(cell))
  }

  shell.cells_with(:hearth).filter(cell => lacks(shell, cell).is_empty())
}

// The levels that have a lit hearth, from the top down.
pub fn lit_levels(shell: Shell) -> List<Level> {
  claim every level: Level { result.has(level) == has_lit_hearth(shell, level) }

  lit = lit_hearths(shell)
  var levels = List<Level>()
  for level in top_level..=sea_level {
    if lit.any(cell => shell.level(cell) == level) { levels.push(level) }
  }

  levels
}

// Every chamber that shares a neighborhood with a lit hearth. Any hearth among them is lit too.
pub fn lit_chambers(shell: Shell) -> List<Cell> {
  var chambers = List<Cell>()
  for lit in lit_hearths(shell) {
    if chambers.has(lit) { continue }
    for cell, is_inside in shell.neighborhood_of(lit) {
      if is_inside { chambers.push(cell) }
    }
  }

  chambers
}

// What the hearths add to a tide's warmth.
pub fn extra_warmth(habitat: Habitat) -> Int {
  claim result == extra_due(habitat)
  claim if every cell: Cell { habitat.shell.tile(cell) != :hearth } { result == 0 }

  lit = lit_hearths(habitat.shell)
  var total = 0
  for level in top_level..=sea_level {
    total += extra_from(habitat, level, lit.filter(cell => habitat.shell.level(cell) == level))
  }

  total
}

fn extra_from(habitat: Habitat, level: Level, hearths: [Cell]) -> Int {
  proved require every cell: Cell { hearths.has(cell) == is_lit_at(habitat.shell, cell, level) }
  claim result == extra_at(habitat, level)
  claim if hearths.is_empty() { result == 0 }

  // The harm: a hearth never takes warmth, and nobody gives twice, or while they're hungry.
  spec fed = min(habitat.grown_at(level), food.mouths_fed(habitat.shell, level))
  claim 0 <= result <= (8 - level) * fed

  if hearths.is_empty() { return 0 }
  swimmer =
    habitat.residents.first_where(one => one.home == level and one.stage() == :grown) else return 0
  in_reach = reach.places_in_reach_of(habitat.shell, swimmer, hearths)
  prove every one in habitat.residents {
    if reach.are_alike(swimmer, one) { in_reach[one.at] == is_warmed(habitat.shell, one) }
  }

  warmed =
    habitat.residents.count(one => one.home == level and one.stage() == :grown and in_reach[one.at])
  (sea_level - level) * min(warmed, food.harvest(habitat.shell, level).food)
}
