import test_tabs { wait }
import ../playing
import ../rules/cities { first_city, two_rooms }
import ../rules/grid { Cell }
import ../rules/city { City }
import ../rules/sketch { at, grown_at }
import ./colors { Rgb, amber, green, red, white }
import ./reading { Sight, look_over, sight_of }

with test_tabs

// The city can pay for a farm, but not for a nursery.
fn over_two_rooms() -> Sight { look_over(City { ..two_rooms(), warmth: 15 }) }

fn outline_of(sight: Sight, cell: Cell) -> Rgb { sight.color(cell, -29.0, 0.0) }

fn price_over(sight: Sight, cell: Cell) -> Text { sight.read(cell, 0.0, -31.0, 21.0, 15.0, :dark) }

fn shift_in(sight: Sight, cell: Cell) -> Text { sight.read(cell, 0.0, 0.0, 36.0, 20.0, :light) }

test "the cursor is green, amber or red as a cut is allowed, too dear or refused, under its price" {
  set_time_limit(120s)
  sight = over_two_rooms()
  cell = at(5, 20)
  expect outline_of(sight, cell) != white
  sight.point("Look", cell)
  expect outline_of(sight, cell) == white
  sight.point("Farm", cell)
  expect outline_of(sight, cell) == green and price_over(sight, cell) == "10"
  sight.point("Nursery", cell)
  expect outline_of(sight, cell) == amber and price_over(sight, cell) == "16"
  sight.point("Window", cell)
  expect outline_of(sight, cell) == red
}

test "each chamber that a cut would change shows its new pressure, and no other does" {
  set_time_limit(120s)
  sight = over_two_rooms()
  expect shift_in(sight, at(6, 19)) == ""
  sight.point("Melt", at(6, 17))
  expect [18, 19, 20, 22].map(row => shift_in(sight, at(6, row))) == ["→6", "→6", "→6", ""]
  expect price_over(sight, at(6, 17)) == "8"
}

// Whether a line across this cell meets a red ring on both sides of whoever is in it.
fn is_ringed(sight: Sight, cell: Cell) -> Bool {
  is_red = List.filled_by(81, across => sight.color(cell, F64(across - 40), 0.0) == red)
  (is_red.find_last(true) else 0) - (is_red.find(true) else 0) > 30
}

test "whoever a cut would harm is ringed in red, and nobody is for a safe one" {
  set_time_limit(120s)
  sight = over_two_rooms()
  sight.point("Melt", at(3, 17))
  expect outline_of(sight, at(3, 17)) == red
  expect is_ringed(sight, at(3, 19))
  sight.point("Door", at(3, 17))
  expect not is_ringed(sight, at(3, 19))
}

test "the cells that a tool could go in are marked, and the rest aren't" {
  set_time_limit(120s)
  sight = over_two_rooms()
  cells = [at(5, 20), at(4, 21), at(4, 19), at(6, 19), at(6, 16), at(10, 22)]
  plain = cells.map(cell => sight.color(cell, -23.0, 8.0))
  sight.point("Melt", at(0, 0))
  marked = List.filled_by(cells.size, i => sight.color(cells[i], -23.0, 8.0) != plain[i])
  expect marked == [true, false, true, false, false, true]
}

// The amber of the ring around the first door's cell, and of the patch behind the words over it.
fn first_step_marks(sight: Sight) -> (Bool, Bool) {
  (
    any out in 17..24 { sight.color(at(7, 20), 0.0, F64(out)) == amber },
    [-90.0, 0.0, 90.0].all(across => sight.color(at(7, 20), across, -70.0) == amber),
  )
}

test "the first door's place is ringed and labeled for as long as the city has no door" {
  set_time_limit(120s)
  tab = playing.open_paused(first_city(), width: 1280, height: 800)
  expect first_step_marks(sight_of(tab)) == (true, true)
  playing.use(tab, "Door", 7, 20)
  wait(2s)
  expect first_step_marks(sight_of(tab)) == (false, false)
  tab.click("Take back")
  wait(2s)
  expect first_step_marks(sight_of(tab)) == (true, true)
}
