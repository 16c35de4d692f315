import ./cities { inhabited, loaded_habitat }
import ./sketch { ancestors, at, grown_at, heir_at, sketch }

// A level 7 neighborhood that goes right up to the layer above.
const lower_town = [".#", ".#", "N.", "D#", ".#"]

test "a cut upward is refused while someone who couldn't bear it is anywhere in the neighborhood" {
  habitat = inhabited(lower_town, [grown_at(at(9, 23), 8), grown_at(at(1, 20), 8)])
  expect habitat.with_tile(at(0, 17), :hollow) fails Danger.wrong_pressure(1, 6)
  expect habitat.with_tile(at(0, 17), :door).shell.level(at(1, 20)) == 7
}

test "the same cut is allowed once they're behind a door, or if they can bear it" {
  for one in [grown_at(at(0, 21), 8), heir_at(at(1, 20), 7)] {
    habitat = inhabited(lower_town, ancestors(8) + [one])
    expect habitat.with_tile(at(0, 17), :hollow).shell.level(at(1, 20)) == 6
  }
}

test "an egg stops any change of pressure, and keeps its nursery" {
  habitat = inhabited(lower_town, ancestors(8) + [Resident { ..heir_at(at(0, 20), 7), age: 0 }])
  expect habitat.with_tile(at(0, 17), :hollow) fails Danger.wrong_pressure(1, 6)
  expect habitat.with_tile(at(0, 20), :farm) fails Danger.nest_lost(1)
}

test "nobody can be frozen in" {
  habitat = inhabited(lower_town, [grown_at(at(1, 20), 8)])
  expect habitat.with_tile(at(1, 20), :ice) fails Danger.frozen_in(0)
}

test "sealing off the top of a neighborhood is refused if the pressure would rise too far" {
  tall = [".", ".", ".", "#", "#", "#"]
  habitat =
    inhabited(tall, ancestors(5) + [Resident { ..heir_at(at(0, 19), 4), birthplace: at(0, 9) }])
  expect habitat.with_tile(at(0, 18), :door) fails Danger.wrong_pressure(4, 7)
}

test "an egg takes the pressure of its nursery, hatches after 24 beats and is grown after 56" {
  var habitat = inhabited(["NF", "D#", ".#"], [grown_at(at(0, 20), 8)])
  habitat.lay(0)
  expect habitat.residents[1].home == 7 and habitat.line_of(1) == [0, 1]
  var stages = List<resident.Stage>()
  for _ in 0..60 {
    stages.push(habitat.residents[1].stage())
    habitat.grow_older()
  }

  expect stages.find(:child) == 24 and stages.find(:grown) == 56
}

test "a saved habitat isn't loaded if it skips a rung of the ladder, or doesn't start in the sea" {
  heir = heir_at(at(1, 20), 7)
  expect loaded_habitat(lower_town, ancestors(8) + [heir]) is not none
  expect loaded_habitat(lower_town, ancestors(8) + [Resident { ..heir, home: 6 }]) is none
  expect loaded_habitat(lower_town, ancestors(8) + [Resident { ..heir, parent: none }]) is none
}

test "a saved habitat isn't loaded if two eggs share a nursery" {
  egg = Resident { ..heir_at(at(0, 20), 7), age: 0 }
  expect loaded_habitat(lower_town, ancestors(8) + [egg, Resident { ..egg, age: 24 }]) is not none
  expect loaded_habitat(lower_town, ancestors(8) + [egg, Resident { ..egg, age: 23 }]) is none
}
