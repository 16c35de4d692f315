// Lets a test draw the ice that it needs.
import ./grid { Cell, Level }
import ./resident { Resident }
import ./shell { Shell, Tile }

pub fn at(column: Int, row: Int) -> Cell { grid.cell_at(column, row) else panic("off the grid") }

pub fn grown_at(cell: Cell, home: Level) -> Resident {
  Resident { at: cell, home, birthplace: cell, age: resident.grown_age }
}

// A founder and their descendants down to one level, each shut in a room at the right edge.
pub fn ancestors(last: Level) -> List<Resident> {
  List.filled_by(9 - last, who => {
    one = grown_at(at(14, grid.first_row_of(8 - who)), 8 - who)
    Resident { ..one, parent: Size.of(who - 1) }
  })
}

// Someone grown, whose parent is the one from the level below in a list of `ancestors`.
pub fn heir_at(cell: Cell, home: Level) -> Resident {
  Resident { ..grown_at(cell, home), parent: Size.of(7 - home) }
}

table tile_for(mark: u8) -> Tile {
  '.'  => :hollow
  'D'  => :door
  'F'  => :farm
  'N'  => :nursery
  'W'  => :window
  'H'  => :hearth
  'O'  => :stone
  '*'  => :salt
  else => :ice
}

// The lines start at the left edge, and the last of them is row 22, just above the sea.
pub fn sketch(lines: [Str]) -> Shell {
  var drawn = Shell()
  for index, line in lines {
    for column, mark in line.bytes {
      if mark == '#' { continue }
      drawn = drawn.with_tile(at(column, 23 - lines.size + index), tile_for(mark))
    }
  }

  drawn
}

// The lines for a sketch whose first line is in this row.
pub fn from_row(row: Int, lines: [Str]) -> List<Str> {
  lines.list() + List.filled(23 - row - lines.size, "#"[..])
}
