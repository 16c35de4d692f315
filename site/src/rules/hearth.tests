import ./cities { after_cut, city_of, square_city, square_city_with }
import ./life
import ./resident { Resident }
import ./sketch { ancestors, at, from_row, heir_at, sketch }

fn lacking(row: Int, lines: [Str]) -> List<Need> {
  ice = sketch(from_row(row, lines))
  lacks(ice, ice.cells_with(:hearth)[0])
}

fn lit_in(row: Int, lines: [Str]) -> List<Level> { lit_levels(sketch(from_row(row, lines))) }

test "a hearth is lit by a nursery, a farm and its level's wish" {
  expect lit_in(18, ["HN", "F."]) == [7]
  expect lit_in(15, ["HNF.."]) == [6]
  expect lit_in(12, ["F*F", "H.N"]) == [5]
  expect lit_in(6, ["NFN", "H"]) == [3]
  expect lit_in(3, ["HNF.", "...."]) == [2]
  expect lit_in(0, ["WHNF"]) == [1]

  // The lowest of these is in layer 5.
  expect lit_in(9, [".", "N", "F", "H"]) == [4]
}

test "a hearth is cold if its wish is only nearly granted" {
  expect lacking(18, ["HNF", ".D."]) == [:wish(:square)]
  expect lacking(15, ["HNF.D."]) == [:wish(:street)]
  expect lacking(12, ["*F*", "HN"]) == [:wish(:salt_garden)]
  expect lacking(12, ["*FF", "HN"]) == [:wish(:salt_garden)]
  expect lacking(9, ["H", "N", "F"]) == [:wish(:tower)]
  expect lacking(6, ["NF", "HN"]) == [:wish(:twin_cradles)]
  expect lacking(3, ["HNF.", "...D"]) == [:wish(:great_hall)]
  expect lacking(0, [".HNF"]) == [:wish(:view)]
}

test "a hearth at level 8 is always cold" { expect lacking(21, ["HN", "F."]) == [:higher_level] }

test "nothing beyond a door counts" {
  expect lacking(18, ["HNDF", ".."]) == [:farm]
  expect lacking(18, ["HDNF", "##.."]) == [:nursery, :farm, :wish(:square)]
  expect lacking(6, ["HFNDN"]) == [:wish(:twin_cradles)]
  expect lacking(0, ["WDHNF"]) == [:wish(:view)]
}

test "a street can end at the edge of the ice, but doesn't go on in the next row" {
  expect lit_in(15, ["##########HNF.."]) == [6]
  winding = ["#############..", "HNF##....##...#", "##....##....###"]
  expect lacking(15, winding) == [:wish(:street)]
}

test "the wish goes by the neighborhood's pressure, and not by the hearth's layer" {
  expect lacking(17, [".", "HN", "F."]) == [:wish(:street)]
  expect lit_in(20, ["NF", "H."]) == [7]
}

test "a hearth pays once for each of its level who's grown, as far as the food goes" {
  (by_hearth, sea) = (at(8, 19), at(0, 23))
  expect square_city().income() == 3
  expect square_city_with([by_hearth, sea]).income() == 7
  expect after_cut(square_city_with([by_hearth, sea]), :hearth, 10, 19).income() == 7
  expect square_city_with([by_hearth, sea, sea]).income() == 7
}

test "a hearth pays nothing for those who are cut off from it" {
  (by_hearth, sea) = (at(8, 19), at(0, 23))
  expect after_cut(square_city_with([sea, sea]), :refreeze, 7, 20).income() == 5
  expect after_cut(square_city_with([sea, by_hearth]), :refreeze, 7, 20).income() == 6

  // The food isn't used up by those who come first in the list.
  expect after_cut(square_city_with([sea, sea, by_hearth]), :refreeze, 7, 20).income() == 6
}

test "a hearth pays nothing for the young, or for a visitor from another level" {
  lines = from_row(12, ["F*F", "H.N", "#", "#", "F"])
  grown = heir_at(at(1, 13), 5)
  young = [Resident { ..grown, age: 30 }, Resident { ..heir_at(at(2, 13), 5), age: 0 }]
  visitor = heir_at(at(0, 13), 6)

  // The founder gives one, and their child has no food.
  expect city_of(lines, ancestors(7) + [visitor]).income() == 1 + 1
  expect city_of(lines, ancestors(7) + [visitor] + [grown].repeat(5) + young).income() == 1 + 1 + 20
}

test "a way to a hearth is no route if it goes through a level that can't be borne" {
  residents = ancestors(8) + [heir_at(at(4, 18), 7)]
  low_bridge = ["#....", "#D##D", "HN##.", "F."]
  high_bridge = ["#....", "#D##D", "#.##.", "#.##.", "#D##D", "HN##.", "F."]
  expect city_of(from_row(16, low_bridge), residents).income() == 3
  expect city_of(from_row(13, high_bridge), residents).income() == 2
}

test "the extra comes in with the tide" {
  var town = square_city_with([at(8, 19), at(0, 23)])
  for _ in 0..7 { life.advance(edit town) }
  expect town.warmth == 126
  life.advance(edit town)
  expect town.warmth == 133
}

test "the chronicle has one entry for each level, however many hearths are lit there" {
  town = city_of(from_row(16, ["HNF.", ".", "HN", "F."]), ancestors(8) + [heir_at(at(0, 16), 7)])
  street = after_cut(town, :melt, 4, 16)
  expect street.chronicle.map(entry => entry.event) == [:hearth_lit(6)]
  parted = after_cut(street, :refreeze, 0, 17)
  expect parted.chronicle.map(entry => entry.event) == [:hearth_lit(6), :hearth_lit(7)]
}
