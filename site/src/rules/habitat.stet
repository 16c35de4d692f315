// The shell together with everyone in it. Nothing else can move a resident, add one or change the
// ice around them, so the claims here hold throughout a game.
import json { Json }
import ./food
import ./grid { Cell, Level, columns, layer_of, neighbors, sea_level }
import ./nesting
import ./resident { Resident, grown_age }
import ./shell { Fault, Shell, Tile }

// A change is refused for the sake of the resident at this position in the list.
pub type Danger =
  | frozen_in(who: Size)
  | wrong_pressure(who: Size, level: Level)
  | nest_lost(who: Size)

pub fn Danger.who(self) -> Size {
  match self {
    :frozen_in(who) | :wrong_pressure(who, _) | :nest_lost(who) => who
  }
}

pub type Habitat {
  pub readonly shell: Shell,
  pub readonly residents: List<Resident>,
  pub readonly stargazer: Size? = none,  // The first to look through a window.
}
  // Everyone is in open water, at a pressure that they can bear.
  claim every one in @residents { one.can_enter(@shell, one.at) }
  claim every one in @residents {
    if one.stage() == :egg { @shell.tile(one.at) == :nursery }
  }
  // No two eggs share a nursery.
  // allow(slow-guard): only eggs are compared with the rest, and a city has a few hundred people.
  claim every who, one in @residents {
    if one.stage() == :egg {
      every other in @residents[..who] { other.stage() != :egg or other.at != one.at }
    }
  }
  // A neighborhood spans two layers at most, so nobody was born far under their level's own layer.
  claim every one in @residents { layer_of(one.birthplace) <= one.home + 1 }
  claim every who, one in @residents {
    if one.parent is some(parent) { parent < who }
  }
  // The ladder: it starts in the sea, and a child's home is at most one level above their parent's.
  claim every one in @residents {
    if one.parent is none { one.home == sea_level }
  }
  claim every one in @residents {
    if one.parent is some(parent) { one.home >= @residents[parent].home - 1 }
  }
  // Only someone who hatched at level 2 or 1 can come to a window, or has ever looked through one.
  claim every one in @residents {
    if @shell.tile(one.at) == :window { one.home <= 2 }
  }
  claim if @stargazer is some(who) { who < @residents.size and @residents[who].home <= 2 }
  // Whatever happens, nobody is lost or changes where they came from, and the stargazer stays.
  claim every method { keeps_origins((old self).residents, @residents) }
  claim every method {
    (old self).stargazer is none or @stargazer == (old self).stargazer
  }

pub Habitat is Json

// The founders, in the sea under solid ice.
pub fn Habitat.new() -> Habitat {
  middle = (grid.rows - 1) * columns + columns / 2
  Habitat { shell: Shell(), residents: [founder(middle - 2), founder(middle), founder(middle + 2)] }
}

fn founder(at: Cell) -> Resident {
  Resident { at, home: sea_level, birthplace: at, age: grown_age }
}

// How many hatched at this level, or are going to.
pub spec fn Habitat.headcount(self, level: Level) -> Int {
  @residents.count(one => one.home == level)
}

pub spec fn Habitat.grown_at(self, level: Level) -> Int {
  @residents.count(one => one.home == level and one.stage() == :grown)
}

// How many are both grown and fed, at all levels.
pub spec fn Habitat.fed_grown(self) -> Int {
  range_list(1, 9).sum(level => min(@grown_at(level), food.mouths_fed(@shell, level)))
}

// Whether someone would still be safe, where they are, in this shell.
pub spec fn is_safe_in(shell: Shell, one: Resident) -> Bool {
  if one.stage() == :egg {
    return shell.tile(one.at) == :nursery and shell.level(one.at) == one.home
  }

  shell.tile(one.at).is_open and -1 <= shell.level(one.at) - one.home <= 2
}

// Whether the ice would hold with one tile changed, and everyone would be safe.
pub spec fn Habitat.can_take(self, cell: Cell, tile: Tile) -> Bool {
  @shell.can_take(cell, tile)
    and every one in @residents { is_safe_in(@shell.after(cell, tile), one) }
}

// Whoever is named would really come to that harm.
pub spec fn Habitat.would_suffer(self, danger: Danger, cell: Cell, tile: Tile) -> Bool {
  changed = @shell.after(cell, tile)
  @shell.can_take(cell, tile) and match danger {
    :frozen_in(who) => who < @residents.size and not changed.tile(@residents[who].at).is_open
    :wrong_pressure(who, level) => who < @residents.size
      and level == changed.level(@residents[who].at)
      and not @residents[who].tolerates(level)
    :nest_lost(who) => who < @residents.size
      and @residents[who].stage() == :egg
      and changed.tile(@residents[who].at) != :nursery
  }
}

// The habitat as it would be with one tile changed.
pub fn Habitat.with_tile(self, cell: Cell, tile: Tile) -> Habitat fails Fault | Danger {
  claim if succeeds {
    result.shell == @shell.with_tile(cell, tile)
      and result.residents == @residents
      and result.stargazer == @stargazer
  }

  // The harm: no change leaves anyone in ice, or at a pressure far from their own. And if the ice
  // can take a change, it's refused only for someone's sake.
  claim succeeds == @can_take(cell, tile)

  claim if fails Danger(danger) { @would_suffer(danger, cell, tile) }
  claim terminates
  claim never panics

  changed = @shell.with_tile(cell, tile)
  for who, one in @residents {
    level = changed.level(one.at)
    if not changed.tile(one.at).is_open { fail Danger.frozen_in(who) }
    if not one.tolerates(level) { fail Danger.wrong_pressure(who, level) }
    if one.stage() == :egg and changed.tile(one.at) != :nursery { fail Danger.nest_lost(who) }
  }

  Habitat { ..copy self, shell: changed }
}

// Nobody is lost, and nobody's tolerance drifts away from where they hatched.
pub spec fn keeps_origins(before: [Resident], after: [Resident]) -> Bool {
  before.size <= after.size and every who, one in before {
    after[who].home == one.home
      and after[who].birthplace == one.birthplace
      and after[who].parent == one.parent
  }
}

pub fn Habitat.swim(edit self, who: Size, to: Cell) {
  proved require who < @residents.size and @residents[who].stage() != :egg
  proved require neighbors(@residents[who].at).has(to) and @residents[who].can_enter(@shell, to)
  claim @residents == (old @residents).with_item_at(who, Resident { ..old @residents[who], at: to })

  @residents[who].at = to
}

pub fn Habitat.make_stargazer(edit self, who: Size) {
  proved require @stargazer is none and who < @residents.size
  proved require @shell.tile(@residents[who].at) == :window

  @stargazer = who
}

// The nursery has no egg, and there's food for one more at its pressure.
pub spec fn Habitat.has_room_in(self, nursery: Cell) -> Bool {
  level = @shell.level(nursery)
  @headcount(level) < food.mouths_fed(@shell, level)
    and every one in @residents { one.stage() != :egg or one.at != nursery }
}

// Lays an egg where the parent is, which has to be the highest nursery that they can reach.
pub fn Habitat.lay(edit self, parent: Size) {
  proved require parent < @residents.size
  proved require @residents[parent].stage() == :grown and @residents[parent].rest == 0
  proved require nesting.is_highest_nursery(@shell, @residents[parent], @residents[parent].at)
  proved require @has_room_in(@residents[parent].at)
  spec before = old @residents
  spec nest = before[parent].at
  spec egg = Resident { at: nest, home: (old @shell).level(nest), birthplace: nest, parent, age: 0 }
  claim @residents == before.with_item_at(parent, Resident { ..before[parent], rest: 48 }) + [egg]

  at = @residents[parent].at
  @residents[parent].rest = resident.rest_after_laying
  @residents.push(Resident { at, home: @shell.level(at), birthplace: at, parent })
}

pub fn Habitat.grow_older(edit self) {
  claim @residents.size == old @residents.size
  claim every who, one in old @residents {
    @residents[who] == Resident { ..one, age: min(one.age + 1, 56), rest: max(one.rest - 1, 0) }
  }

  for edit one in @residents {
    one.age = min(one.age + 1, grown_age)
    one.rest = max(one.rest - 1, 0)
  }
}

// The nurseries that have an egg in them.
pub fn Habitat.nests_in_use(self) -> List<Cell> {
  claim every cell: Cell {
    result.has(cell) == any one in @residents { one.stage() == :egg and one.at == cell }
  }

  @residents.filter(one => one.stage() == :egg).map(egg => egg.at)
}

// A resident's line, from their founder down to themselves.
pub fn Habitat.line_of(self, who: Size) -> List<Size> {
  require who < @residents.size
  claim result.last() == who and every one in result { one < @residents.size }
  claim @residents[result[0]].parent is none
  claim every step in 1..result.size { @residents[result[step]].parent == result[step - 1] }

  // No rung is skipped, so a stargazer's line has someone from each level from 8 to 2.
  claim every level in @residents[who].home..=sea_level {
    any one in result { @residents[one].home == level }
  }

  claim terminates

  var line: List<Size> = [who]
  while @residents[line[0]].parent is some(parent) {
    invariant every level in @residents[who].home..=@residents[line[0]].home {
      any one in line { @residents[one].home == level }
    }

    decreases line[0]

    line.insert(0, parent)
  }

  line
}
