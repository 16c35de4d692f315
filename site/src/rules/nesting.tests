import ./sketch { at, grown_at, sketch }

// It has a nursery at level 8, two in one row at level 7, and one at level 6.
fn three_floors() -> Shell {
  sketch(["N###", "D###", ".###", "N..N", "#.##", "#D##", "N.##"])
}

fn chosen(parent: Resident, taken: [Cell]) -> Cell? {
  choose(three_floors(), parent, taken)?.nursery
}

test "a parent passes a near nursery for the highest that they can bear" {
  expect chosen(grown_at(at(0, 22), 8), []) == at(0, 19)
  expect chosen(grown_at(at(0, 22), 7), []) == at(0, 16)
}

test "a parent takes a free nursery in the same row, but waits before using a lower one" {
  founder = grown_at(at(0, 22), 8)
  expect chosen(founder, [at(0, 19)]) == at(3, 19)
  expect chosen(founder, [at(0, 19), at(3, 19)]) == at(0, 19)
}

test "a higher nursery that's walled off doesn't count" {
  walled = three_floors().with_tile(at(1, 21), :ice)
  expect choose(walled, grown_at(at(5, 23), 8), [])?.nursery == at(0, 22)
  expect choose(Shell(), grown_at(at(5, 23), 8), []) is none
}

test "the highest nursery is the one in the highest row, whatever its pressure" {
  // The left room reaches layer 6, and the right one doesn't.
  rooms = sketch([".##", ".#N", ".#.", "ND."] + ["###"].repeat(2))
  expect rooms.level(at(0, 20)) == 6 and rooms.level(at(2, 18)) == 7
  expect choose(rooms, grown_at(at(0, 20), 7), [])?.nursery == at(2, 18)
}
