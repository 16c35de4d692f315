import test_tabs { BrowserTab, becomes_true, wait }
import ../playing { open_at_the_sea, open_saved, point, report, save_of, use, visit_saved }
import ../rules/cities { city_of }
import ../rules/sketch { at, grown_at }
import ./colors
import ./reading { Sight, sight_of }

with test_tabs

test "an egg is drawn in its nursery, in the color of its level" {
  laid = Resident { ..grown_at(at(3, 20), 7), age: 10, parent: 0 }
  town = city_of(["###N#N", "######", "######"], [grown_at(at(9, 23), 8), laid])
  sight = sight_of(open_at_the_sea(town))

  // This is hsl(250 70% 60%).
  yolk = (105, 82, 224)
  expect sight.color(at(3, 20), 0.0, 3.0) == yolk
  expect sight.color(at(5, 20), 0.0, 3.0) != yolk
}

test "a resident glows with the level that they hatched at, and not the one that they're in" {
  tab = open_saved(save_of(city_of(["###D", "####", "####"], [grown_at(at(3, 20), 8)])))
  tab.set_reduced_motion(true)
  tab.reload()
  tab.click("Go to level 8: 1 grown, food for 3")
  wait(2s)
  expect sight_of(tab).color(at(3, 20), 0.0, -7.5) == colors.founder_body
}

// Ora has just left column 6 of row 20 for column 5, on the way to a nursery.
fn mid_stroke() -> BrowserTab {
  town = city_of(["N......F", "########", "########"], [grown_at(at(6, 20), 8)])
  tab = visit_saved(save_of(town), _ => {})
  tab.click("Look")
  point(tab, 5, 20)
  expect becomes_true(1s, () => report(tab).contains("Ora is here"))
  tab
}

fn shows_a_founder(sight: Sight, cell: Cell) -> Bool {
  offsets = [-19.5, -13.0, -6.5, 0.0, 6.5, 13.0, 19.5]
  offsets.any(across => offsets.any(down => sight.color(cell, across, down) == colors.founder_body))
}

test "a pause leaves a swimmer drawn where they are, and not in the cell that they've left" {
  set_time_limit(120s)
  tab = mid_stroke()
  tab.press("p")
  tab.set_frame_rate(2)
  if each(true, false) {
    use(tab, "Refreeze", 6, 20)
    expect report(tab) == "Solid ice, in layer 7."
  }

  wait(2s)
  sight = sight_of(tab)
  expect not shows_a_founder(sight, at(6, 20)) and shows_a_founder(sight, at(5, 20))
}
