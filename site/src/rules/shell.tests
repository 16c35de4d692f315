import json
import random
import ./sketch { at, sketch }

test "a door lets the chambers above it have a lower pressure than the sea" {
  cut = sketch(["..", "D#", ".#"])
  expect [at(0, 20), at(1, 20), at(0, 21), at(0, 22)].map(cell => cut.level(cell)) == [7, 7, 8, 8]
}

test "a cut into the next layer lowers the whole neighborhood, and freezing it again restores it" {
  before = sketch([".##", "...", "##.", "##D", "##."])
  expect before.level(at(2, 20)) == 7
  after = before.with_tile(at(0, 17), :hollow)
  expect after.level(at(2, 20)) == 6 and after.level(at(2, 22)) == 8
  expect after.with_tile(at(0, 17), :ice) == before
}

test "chambers that only touch at a corner aren't joined" {
  cut = sketch([".#", "#.", "##"])
  expect cut.level(at(0, 20)) == 7 and cut.level(at(1, 21)) == 8
}

test "the sea can't be let into a higher layer" {
  expect sketch([".", "."]).with_tile(at(0, 20), :hollow) fails Fault.sea_would_burst
  expect sketch([".", "D", "."]).with_tile(at(0, 21), :hollow) fails Fault.sea_would_burst
}

test "a neighborhood can span two layers, but not three" {
  shaft = sketch([".", ".", ".", ".", "#", "#", "#", "#"])
  expect shaft.level(at(0, 18)) == 6
  expect shaft.with_tile(at(0, 14), :hollow) fails Fault.would_cave_in(at(0, 18))
}

test "a window only fits in the top row" {
  expect Shell().with_tile(at(3, 0), :window).level(at(3, 0)) == 1
  expect Shell().with_tile(at(3, 1), :window) fails Fault.window_too_deep
}

// The slow way to find a pressure: flood the neighborhood, and see how high the water gets.
fn flooded_level(cut: Shell, start: Cell) -> Int {
  var wet: List<Cell> = [start], next = 0
  while cut.tile(start).is_chamber and next < wet.size {
    (column, row) = (wet[next] % 15, wet[next] / 15)
    for (across, down) in [(0, 1), (0, -1), (1, 0), (-1, 0)] {
      cell = grid.cell_at(column + across, row + down) else continue
      if cut.tile(cell).is_chamber and not wet.has(cell) { wet.push(cell) }
    }

    next += 1
  }

  (wet.min() else start) / 45 + 1
}

test "every neighborhood has the pressure of the highest layer that it reaches" (seed: u16) {
  var rng = random.new(seed), cut = Shell()
  for _ in 0..80 {
    tile = rng.choice([Tile.hollow, :hollow, :farm, :nursery, :hearth, :door, :ice]) else Tile.ice
    cut = cut.with_tile(at(rng.below(4), 13 + rng.below(10)), tile) catch _ { continue }
  }

  for cell in 0..cell_count { expect cut.level(cell) == flooded_level(cut, cell) }
}

test "a lower pressure gets all the way along a passage that winds down and up again" {
  lines = [".######", ".#...#.", ".#.#.#.", "...#...", "###", "###"]
  expect sketch(lines).level(at(6, 18)) == 6
  expect sketch(lines).with_tile(at(1, 20), :door).level(at(6, 18)) == 7
}

fn loaded(cut: Shell, levels: List<Level>) -> Shell? {
  json.try_decode<Shell>(json.encode(cut).replace(json.encode(cut.levels), json.encode(levels)))
}

test "a saved shell isn't loaded unless each place has its settled pressure" {
  cut = sketch([".D", "##", "##"])
  expect loaded(cut, cut.levels) == cut

  // A lone chamber, a door and solid ice, each with the level of the layer above.
  var levels = copy cut.levels
  levels[each(at(0, 20), at(1, 20), at(2, 20))] = 6
  expect loaded(cut, levels) is none
}
