import test_tabs { wait }
import ../playing { open_at_the_sea, open_game, use, warmth }
import ../rules/cities { two_rooms }
import ../rules/sketch { at }
import ./colors
import ./reading { sight_of }

with test_tabs

test "water is drawn in the color of its pressure" {
  tab = open_game()
  sight = sight_of(tab)
  (_, green, _) = sight.color(at(8, 19), 0.0, 0.0)
  expect green > 100
  use(tab, "Door", 7, 20)
  use(tab, "Melt", 7, 19)
  use(tab, "Melt", 8, 19)
  use(tab, "Melt", 2, 22)
  tab.click("Look")
  wait(500ms)
  expect sight.color(at(8, 19), 0.0, 0.0) == colors.level_seven_water
  expect sight.color(at(2, 22), 0.0, 0.0) == colors.level_eight_water
}

test "a cut over an empty room goes ahead, and the whole room changes color" {
  tab = open_at_the_sea(two_rooms())
  sight = sight_of(tab)

  // This is clear of whatever is drawn in the cell's middle.
  expect sight.color(at(6, 19), 17.0, 13.0) == colors.level_seven_water
  use(tab, "Melt", 6, 17)
  tab.click("Look")
  wait(2s)
  expect sight.color(at(6, 19), 17.0, 13.0) == colors.level_six_water
  expect warmth(tab) == "32"
}
