import test_tabs { wait }
import ../playing
import ../rules/cities { one_founder }
import ../rules/grid { Cell }
import ../rules/sketch { at }
import ./reading { Sight, look_over }

with test_tabs

// The number on a chamber's top left corner.
fn tag(sight: Sight, cell: Cell) -> Text { sight.read(cell, -21.0, -20.0, 10.0, 13.0, :dark) }

test "a neighborhood in each layer shows its number, and so does the layer" {
  set_time_limit(120s)
  sight = look_over(one_founder(["#"] + ["#.", "#", "#"].repeat(7) + ["#."]))
  numbers: List<Text> = ["1", "2", "3", "4", "5", "6", "7", "8"]
  expect [1, 4, 7, 10, 13, 16, 19, 22].map(row => tag(sight, at(1, row))) == numbers

  // The layers' numbers are 30 of the screen's pixels left of the ice, whatever the zoom.
  pixel = 1.0 / sight.shot.scale
  for (row, down, number) in [(1, 0.0, "1"), (10, 0.0, "4"), (22, -30.0, "8")] {
    expect sight.read(at(0, row), -30.0 - 30.0 * pixel, down + pixel, 12.0, 14.0 * pixel, :light)
      == number
  }
}

test "a neighborhood's number is its pressure and not its layer, and changes with a cut" {
  set_time_limit(120s)

  // The room's left corner is in layer 7, and the cut takes its right side up into layer 6.
  sight = look_over(one_founder(["#####.", "###...", "#####.", "#####D", "#####."]))
  expect tag(sight, at(3, 19)) == "7"
  playing.use(sight.tab, "Melt", 5, 17)
  sight.tab.click("Look")
  wait(2s)
  expect [at(3, 19), at(5, 17), at(5, 22)].map(cell => tag(sight, cell)) == ["6", "6", "8"]
}
