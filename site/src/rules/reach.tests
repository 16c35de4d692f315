import random
import ./shell { Tile }
import ./sketch { at, sketch }

fn swimmer_in_the_sea(home: grid.Level) -> Resident {
  Resident { at: at(0, 23), home, birthplace: at(0, 23), age: resident.grown_age }
}

// A shaft from the sea, with doors that make it levels 8, 7 and 6.
fn shaft() -> Shell { sketch([".", "D", ".", ".", "D", "."]) }

test "a swimmer goes through doors, as far as they can bear" {
  founder = routes(shaft(), swimmer_in_the_sea(8))
  expect founder[at(0, 18)] == [23, 22, 21, 20, 19, 18].map(row => at(0, row))
  expect founder[at(0, 17)].is_empty()
  expect routes(shaft(), swimmer_in_the_sea(7))[at(0, 17)].size == 7
}

test "a place that they could bear is out of reach if the only way there isn't" {
  arch = sketch(["...", "D#D", ".#.", ".##", "D##", ".##"])
  expect arch.level(at(2, 19)) == 7
  expect routes(arch, swimmer_in_the_sea(8))[at(2, 19)].is_empty()
  expect routes(arch, swimmer_in_the_sea(7))[at(2, 19)].size == 11
}

test "nobody swims through ice, or off one side and onto the other" {
  found =
    routes(sketch(["##############.", ".##############", ".##############"]), swimmer_in_the_sea(8))
  expect found[at(0, 21)].size == 3
  expect found[at(14, 20)].is_empty() and found[at(1, 21)].is_empty()
}

// The slow way to count steps: grow the reached cells by one ring at a time.
fn steps_to(shell: Shell, swimmer: Resident) -> Map<Cell, Int> {
  var steps = Map<Cell, Int>(), ring: List<Cell> = [swimmer.at], distance = 0
  while not ring.is_empty() {
    for cell in ring { steps[cell] = distance }
    ring = ring
      .flat_map(cell => neighbors(cell))
      .filter(cell => not steps.has(cell) and swimmer.can_enter(shell, cell))
    ring = Set.of(ring).keys()
    distance += 1
  }

  steps
}

// A parent finds their route afresh at each beat, so a longer one could keep them going in circles.
test "every route is a shortest one" (seed: u16) {
  var rng = random.new(seed), maze = Shell()
  for _ in 0..50 {
    tile = if rng.chance(0.4) { Tile.door } else { Tile.hollow }
    maze = maze.with_tile(at(rng.below(5), 16 + rng.below(7)), tile) catch _ { continue }
  }

  steps = steps_to(maze, swimmer_in_the_sea(7))
  for cell, route in routes(maze, swimmer_in_the_sea(7)) {
    expect route.size - 1 == (steps.get(cell) else -1)
  }
}
