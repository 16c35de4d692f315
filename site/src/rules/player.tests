// A plain player, who climbs by the shortest way and keeps to the same tools as a person.
import ./building { Tool }
import ./city { City }
import ./grid { Cell, row_of }
import ./life
import ./sketch { at }

pub data Move { tool: Tool, cell: Cell }

fn is_door_row(cell: Cell) -> Bool { row_of(cell) % 3 == 2 }

// A way from the founders' chamber to the top row, which goes straight through each door's row.
fn way_up(town: City) -> List<Cell> {
  var ways: List<List<Cell>> = [[at(7, 20)]], seen = Set<Cell>()
  loop {
    way = ways.remove(0)
    end = way[way.size - 1]
    if row_of(end) == 0 { return way }
    for cell in grid.neighbors(end) {
      is_forward = cell == end - 15 or (row_of(cell) == row_of(end) and not is_door_row(end))
      if not is_forward or seen.has(cell) or town.habitat.shell.tile(cell) is :stone | :salt {
        continue
      }

      seen.add(cell)
      ways.push(way + [cell])
    }
  }
}

// Each layer gets a door, a nursery just above it, and then farms.
pub fn moves_for(town: City) -> List<Move> {
  way = way_up(town)
  var moves = List<Move>()
  for pocket in town.habitat.shell.cells_with(:hollow) {
    if row_of(pocket) <= 20
        and way.any(cell => cell == pocket or grid.neighbors(cell).has(pocket)) {
      moves.push(Move { tool: :refreeze, cell: pocket })
    }
  }

  for step, cell in way {
    tool = if is_door_row(cell) {
      Tool.door
    } else if row_of(cell) == 0 {
      Tool.window
    } else if row_of(cell) < 3 {
      Tool.melt
    } else if is_door_row(way[step - 1]) {
      Tool.nursery
    } else {
      Tool.farm
    }

    moves.push(Move { tool, cell })
  }

  moves
}

// Makes each move as soon as it's allowed, and stops when `is_done` says so.
pub fn play_until(seed: Int, is_done: fn(City) -> Bool) -> City {
  var town = City(seed), moves = moves_for(City(seed))
  while not is_done(town) {
    if town.tide() > 400 { panic("the player is stuck on seed {seed}") }
    life.advance(edit town)
    move = copy moves.first() else continue
    building.build(edit town, move.tool, move.cell) catch _ { continue }
    _ = moves.remove(0)
  }

  town
}

// The first city, at the beat when its window is fitted.
pub fn window_city() -> City {
  play_until(4, town => not town.habitat.shell.cells_with(:window).is_empty())
}

pub fn has_someone_in_a_window(town: City) -> Bool {
  town.habitat.residents.any(one => town.habitat.shell.tile(one.at) == :window)
}

pub fn won(seed: Int) -> City { play_until(seed, town => town.habitat.stargazer is not none) }

test "a plain player reaches the stars, through one generation for each level" {
  set_time_limit(120s)
  town = won(each(0..8))
  who = town.habitat.stargazer else panic("nobody saw the stars")
  homes = town.habitat.line_of(who).map(one => town.habitat.residents[one].home)
  expect Set.of(homes) == Set.of([8, 7, 6, 5, 4, 3, 2])
  expect row_of(town.habitat.residents[who].at) == 0
}
