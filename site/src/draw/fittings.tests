import test_tabs
import ../rules/cities { city_of, one_founder }
import ../rules/sketch { at, grown_at }
import ./colors { Rgb }
import ./reading { Sight, look_over }

with test_tabs

const fruit_rgb: Rgb = (226, 255, 154)

// These are hsl(250 70% 19%) and hsl(212 70% 19%).
const level_seven: Rgb = (26, 15, 82)
const level_eight: Rgb = (15, 46, 82)

test "a door is brass, and shows the pressure on each side that's open" {
  set_time_limit(120s)
  sight = look_over(one_founder(["#.", "#D", "#."]))
  door = at(1, 21)
  expect sight.color(door, 22.0, 0.0) == colors.brass
  expect sight.color(door, 0.0, -29.0) == level_seven
    and sight.color(door, 0.0, 29.0) == level_eight

  // Each of those has a brass collar, and there's none toward the ice.
  expect sight.color(door, 11.3, -29.0) == colors.brass
    and sight.color(door, 11.3, 29.0) == colors.brass
  expect sight.color(door, 29.0, 11.3) != colors.brass
    and sight.color(door, -29.0, 11.3) != colors.brass
}

test "a door is shut unless someone is in it" {
  set_time_limit(120s)
  sight = look_over(city_of(["#D#D", "#.#."], [grown_at(at(3, 21), 8)]))

  // This is between two blades of the iris.
  expect sight.color(at(1, 21), 10.4, 6.0) == (169, 128, 58)

  // The water behind an open door is lit by whoever is there.
  (red, _, blue) = sight.color(at(3, 21), -16.0, 0.0)
  expect blue > red
}

// Fruits may touch, so this goes by how much of the cell they cover. Each has about 16 dots.
fn fruits_in(sight: Sight, cell: Cell) -> Int {
  var dots = 0
  for x in -16..=16 {
    for y in -16..=0 {
      if sight.color(cell, 1.5 * F64(x), 1.5 * F64(y)) == fruit_rgb { dots += 1 }
    }
  }

  (dots + 8) / 16
}

test "a farm has a fruit for each resident that it feeds, even under its neighborhood's number" {
  set_time_limit(120s)
  sight = look_over(one_founder(["#F###F##F#F*", "#####*##", "#", "#", "#"]))
  expect [1, 5, 8, 10].map(column => fruits_in(sight, at(column, 18))) == [2, 4, 2, 4]
}

test "a window has a dome over the ice, a nursery has a cup, and a plain chamber has neither" {
  set_time_limit(120s)
  sight = look_over(one_founder(["#W###N###."] + List.filled(22, "#"[..])))
  cells = [at(1, 0), at(5, 0), at(9, 0)]
  expect cells.filter(cell => sight.color(cell, 0.0, -49.0) == colors.brass) == [at(1, 0)]
  expect cells.filter(cell => sight.color(cell, 0.0, 19.0) == colors.nursery_cup) == [at(5, 0)]
}
