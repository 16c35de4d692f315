// Every cell that could be tunneled to from the sea.
fn meltable(made: Terrain) -> List<Cell> {
  var found = made.habitat.shell.cells_with(:sea), next = 0
  while next < found.size {
    for cell in grid.neighbors(found[next]) {
      if made.habitat.shell.tile(cell) is not :stone | :salt and not found.has(cell) {
        found.push(cell)
      }
    }

    next += 1
  }

  found
}

fn expect_climbable(made: Terrain) {
  open = meltable(made)
  expect open.any(cell => row_of(cell) == 0)
  expect made.relics.map(cell => grid.layer_of(cell)) == [7, 6, 5, 4, 3, 2, 1]
  expect made.relics.all(cell => made.habitat.shell.tile(cell) == :ice and open.has(cell))
}

test "any ice has a way to the top, and a relic within reach in each layer" {
  expect_climbable(generate(each(0..60)))
}

test "so does the ice of any seed that starting over could pick" (seed: u32) {
  expect_climbable(generate(seed))
}

test "a seed always gives the same ice, and another gives different ice" {
  expect generate(5) == generate(5)
  expect generate(5) != generate(6)
}

test "no city can go straight up" {
  shell = generate(each(0..20)).habitat.shell
  expect shell.cells_with(:stone).any(cell => grid.column_of(cell) == founders_column)
}
