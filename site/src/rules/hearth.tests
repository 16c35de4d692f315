import ./sketch { at, sketch }

// The lines for a sketch whose first line is in this row.
pub fn from_row(row: Int, lines: [Str]) -> List<Str> {
  lines.list() + List.filled(23 - row - lines.size, "#"[..])
}

fn lacking(row: Int, lines: [Str]) -> List<Need> {
  ice = sketch(from_row(row, lines))
  lacks(ice, ice.cells_with(:hearth)[0])
}

fn lit_in(row: Int, lines: [Str]) -> List<Level> { lit_levels(sketch(from_row(row, lines))) }

test "a hearth is lit by a nursery, a farm and its level's wish" {
  expect lit_in(18, ["HN", "F."]) == [7]
  expect lit_in(15, ["HNF.."]) == [6]
  expect lit_in(12, ["F*F", "H.N"]) == [5]
  expect lit_in(6, ["NFN", "H"]) == [3]
  expect lit_in(3, ["HNF.", "...."]) == [2]
  expect lit_in(0, ["WHNF"]) == [1]

  // The lowest of these is in layer 5.
  expect lit_in(9, [".", "N", "F", "H"]) == [4]
}

test "a hearth is cold if its wish is only nearly granted" {
  expect lacking(18, ["HNF", ".D."]) == [:wish(:square)]
  expect lacking(15, ["HNF.D."]) == [:wish(:street)]
  expect lacking(12, ["*F*", "HN"]) == [:wish(:salt_garden)]
  expect lacking(12, ["*FF", "HN"]) == [:wish(:salt_garden)]
  expect lacking(9, ["H", "N", "F"]) == [:wish(:tower)]
  expect lacking(6, ["NF", "HN"]) == [:wish(:twin_cradles)]
  expect lacking(3, ["HNF.", "...D"]) == [:wish(:great_hall)]
  expect lacking(0, [".HNF"]) == [:wish(:view)]
}

test "a hearth at level 8 is always cold" { expect lacking(21, ["HN", "F."]) == [:higher_level] }

test "nothing beyond a door counts" {
  expect lacking(18, ["HNDF", ".."]) == [:farm]
  expect lacking(18, ["HDNF", "##.."]) == [:nursery, :farm, :wish(:square)]
  expect lacking(6, ["HFNDN"]) == [:wish(:twin_cradles)]
  expect lacking(0, ["WDHNF"]) == [:wish(:view)]
}

test "a street can end at the edge of the ice, but doesn't go on in the next row" {
  expect lit_in(15, ["##########HNF.."]) == [6]
  winding = ["#############..", "HNF##....##...#", "##....##....###"]
  expect lacking(15, winding) == [:wish(:street)]
}

test "the wish goes by the neighborhood's pressure, and not by the hearth's layer" {
  expect lacking(17, [".", "HN", "F."]) == [:wish(:street)]
  expect lit_in(20, ["NF", "H."]) == [7]
}
