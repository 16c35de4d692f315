// How many the farms can feed.
import ./grid { Cell, Level, cell_count, neighbors, sea_level, share_a_side }
import ./shell { Shell }

pub const farm_yield = 2
pub const salted_farm_yield = 4

// The open sea has enough for the founders.
const wild_food = 3

pub spec fn is_beside_salt(shell: Shell, cell: Cell) -> Bool {
  any other: Cell { share_a_side(cell, other) and shell.tile(other) == :salt }
}

// A farm feeds two who hatched at its level, or four beside salt.
pub spec fn grown_in(shell: Shell, cell: Cell, level: Level) -> Int {
  if shell.tile(cell) != :farm or shell.level(cell) != level { return 0 }
  if is_beside_salt(shell, cell) { 4 } else { 2 }
}

pub spec fn mouths_fed(shell: Shell, level: Level) -> Int {
  opaque

  claim result >= 0

  (if level == 8 { 3 } else { 0 })
    + range_list(0, cell_count).sum(cell => grown_in(shell, cell, level))
}

// How many a farm in this cell would feed.
pub fn yield_at(shell: Shell, cell: Cell) -> Int {
  claim result == if is_beside_salt(shell, cell) { 4 } else { 2 }

  is_salted = neighbors(cell).any(other => shell.tile(other) == :salt)
  if is_salted { salted_farm_yield } else { farm_yield }
}

pub data Harvest { farms: Int, food: Int }

// The farms at one pressure, and how many can be fed there.
pub fn harvest(shell: Shell, level: Level) -> Harvest {
  claim result.food == mouths_fed(shell, level)
  claim result.farms == farms_at(shell, level)

  var found = Harvest { farms: 0, food: if level == sea_level { wild_food } else { 0 } }
  for cell in 0..cell_count {
    if shell.tile(cell) != :farm or shell.level(cell) != level { continue }
    found.farms += 1
    found.food += yield_at(shell, cell)
  }

  found
}

pub spec fn farms_at(shell: Shell, level: Level) -> Int {
  opaque

  range_list(0, cell_count).count(cell => shell.tile(cell) == :farm and shell.level(cell) == level)
}
