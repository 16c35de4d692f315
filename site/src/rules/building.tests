import ./cities { city_of, one_founder }
import ./resident { Resident }
import ./sketch { ancestors, at, grown_at, heir_at }

test "a fitting costs its price, and the melting too if it goes into ice" {
  town = one_founder([".#", "D#", ".#"], column: 0)
  expect plan(town, :melt, at(1, 22)).cost == 2
  expect plan(town, :nursery, at(0, 20)).cost == 12
  expect plan(town, :nursery, at(1, 20)).cost == 16
  expect plan(town, :hearth, at(0, 20)).cost == 20
  expect plan(town, :hearth, at(1, 20)).cost == 24
  expect plan(town, :door, at(0, 19)).cost == 12
  expect plan(town, :refreeze, at(0, 20)).cost == 0
}

test "each farm at a pressure costs six more than the last" {
  town = one_founder(["F.F", "#D#", "#.."], column: 0)
  expect plan(town, :farm, at(1, 20)).cost == 18
  expect plan(town, :farm, at(2, 22)).cost == 6
}

test "building spends warmth, down to the last of it but no further" {
  var town = City { ..one_founder(["."], column: 0), warmth: 14 }
  build(edit town, :nursery, at(1, 22))
  expect town.warmth == 0 and town.habitat.shell.tile(at(1, 22)) == :nursery
  expect build(edit town, :melt, at(2, 22)) fails Obstacle.too_little_warmth(2)
}

test "work needs a grown resident who can get beside it, but refreezing doesn't" {
  lines = [".", "D", ".", ".", "D", "."]
  expect plan(one_founder(lines, column: 0), :melt, at(0, 16)) fails Obstacle.out_of_reach
  expect plan(one_founder(lines, column: 0), :farm, at(0, 17)).cost == 6
  expect plan(one_founder(["F", "#", "#"], column: 0), :refreeze, at(0, 20)).cost == 0

  grown = heir_at(at(0, 20), 7)
  child = Resident { ..grown, age: 30 }
  expect plan(city_of(lines, [grown_at(at(0, 20), 8), grown]), :melt, at(0, 16)).cost == 8
  expect plan(city_of(lines, ancestors(8) + [child]), :melt, at(0, 16)) fails Obstacle.out_of_reach
}

test "stone, salt and the sea can't be changed, and one fitting doesn't replace another" {
  town = one_founder(["O*F"], column: 0)
  tool = each(Tool.melt, :door, :nursery, :farm, :window, :refreeze, :hearth)
  expect plan(town, tool, at(0, 22)) fails Obstacle.wrong_tile(:stone)
  expect plan(town, tool, at(1, 22)) fails Obstacle.wrong_tile(:salt)
  expect plan(town, tool, at(5, 23)) fails Obstacle.wrong_tile(:sea)
  if tool != :refreeze {
    expect plan(town, tool, at(2, 22)) fails Obstacle.wrong_tile(:farm)
  }
}

test "a relic pays once, however often its cell is melted" {
  var town = City { ..one_founder([], column: 0), relics: [at(0, 22)] }
  build(edit town, :melt, at(0, 22))
  expect town.warmth == 48
  build(edit town, :refreeze, at(0, 22))
  build(edit town, :melt, at(0, 22))
  expect town.warmth == 46 and town.chronicle == [city.Entry { tide: 1, event: :relic_found(8) }]
}

test "the sites that are pointed out are those beside somewhere that a resident can get to" {
  town = city_of([".#", "##", "##", "N.", "O#", "##"], [grown_at(at(1, 20), 8)])
  expect sites_for(town, :melt) == [at(0, 19), at(1, 19), at(2, 20), at(1, 21)]
  expect sites_for(town, :farm) == [at(0, 19), at(1, 19), at(1, 20), at(2, 20), at(1, 21)]
  expect sites_for(town, :window) == []
}

test "each room that has a grown resident has its sites, even if they're of one generation" {
  rooms = [at(0, 19), at(0, 19), at(4, 19)].map(cell => heir_at(cell, 7))
  town = city_of([".###.###.", "###", "###", "###"], ancestors(8) + rooms)
  expect sites_for(town, :melt).filter(cell => grid.column_of(cell) < 13)
    == [at(0, 18), at(4, 18), at(1, 19), at(3, 19), at(5, 19), at(0, 20), at(4, 20)]
}
