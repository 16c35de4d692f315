import test_tabs { wait }
import ../playing
import ../rules/cities { one_founder }
import ../rules/sketch { at, from_row, grown_at }
import ./colors
import ./reading { Sight, look_over }

with test_tabs

// A square with a lit hearth, and beyond its door, a room with a cold one.
fn two_hearths() -> Sight { look_over(one_founder(from_row(18, ["#NF", "#.H....D..H"]))) }

test "a lit hearth has a tall flame, where a cold one has only water over its coals" {
  set_time_limit(120s)
  sight = two_hearths()
  (burning, dead) = (at(2, 19), at(10, 19))
  expect sight.color(burning, 0.0, 5.0) == (255, 251, 232)
  expect sight.color(burning, 0.0, -16.0) == (255, 220, 107)
  expect sight.color(dead, 2.0, 5.0) == (77, 88, 112)
  expect sight.color(dead, 0.0, -16.0) == colors.level_seven_water
}

// The ice is blue, except where warm light falls on it.
fn glows(sight: Sight, column: Int) -> Bool {
  (red, _, blue) = sight.color(at(column, 19), 0.0, 34.0)
  red > blue
}

test "a lit hearth's whole neighborhood glows, as far as the door, until a cut puts it out" {
  set_time_limit(120s)
  sight = two_hearths()
  columns = [1, 2, 4, 6, 8, 10]
  expect columns.filter(column => glows(sight, column)) == [1, 2, 4, 6]
  playing.use(sight.tab, "Refreeze", 2, 18)
  sight.tab.click("Look")
  wait(2s)
  expect not columns.any(column => glows(sight, column))
  expect sight.color(at(2, 19), 0.0, -16.0) == colors.level_seven_water
}
