// One of the ocean's people, and the pressures that they can bear.
import json { Json }
import ./grid { Cell, Level }
import ./shell { Shell }

// These are all in beats, the time that it takes to swim one cell.
pub const hatching_age = 24
pub const grown_age = 56
pub const rest_after_laying = 48

pub const levels_up = 1
pub const levels_down = 2

pub type Stage = egg | child | grown

pub data Resident {
  at: Cell,
  home: Level,  // The level that they hatch at.
  birthplace: Cell,
  parent: Size? = none,  // A position in the list of residents. A founder has none.
  age: Int = 0,          // It stops at grown_age.
  rest: Int = 0,         // The beats until they can lay again.
} where 0 <= age <= grown_age and 0 <= rest <= rest_after_laying

pub Resident is Json

pub fn Resident.stage(self) -> Stage {
  claim (result == :egg) == (@age < 24) and (result == :grown) == (@age == 56)

  if @age < hatching_age { :egg } else if @age < grown_age { :child } else { :grown }
}

pub fn Resident.is_ready_to_lay(self) -> Bool { @stage() == :grown and @rest == 0 }

// An egg can bear no change at all, so it hatches in the pressure that it was laid in.
pub fn Resident.tolerates(self, level: Level) -> Bool {
  claim if @stage() == :egg { result == (level == @home) }
  claim if @stage() != :egg { result == (@home - 1 <= level <= @home + 2) }

  if @stage() == :egg { return level == @home }
  @home - levels_up <= level <= @home + levels_down
}

pub fn Resident.can_enter(self, shell: Shell, cell: Cell) -> Bool {
  claim result == (shell.tile(cell) is not :ice | :stone | :salt and @tolerates(shell.level(cell)))

  shell.tile(cell).is_open and @tolerates(shell.level(cell))
}

test "someone who hatched at level 4 can live from 3 to 6, but their egg could only bear 4" {
  levels: List<Level> = [1, 2, 3, 4, 5, 6, 7, 8]
  egg = Resident { at: 0, home: 4, birthplace: 0, age: 23 }
  child = Resident { ..egg, age: 24 }
  expect levels.filter(level => egg.tolerates(level)) == [4]
  expect levels.filter(level => child.tolerates(level)) == [3, 4, 5, 6]
}
