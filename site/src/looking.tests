// The page's tests of finding someone with Look.
import test_tabs { BrowserTab, wait }
import ./camera { Point }
import ./draw/colors
import ./draw/people { Stride }
import ./draw/reading { look_over, pixel }
import ./playing { canvas, click, open_paused, report, save_key, save_of }
import ./rules/cities { city_of, first_city }
import ./rules/city { City }
import ./rules/resident { Resident }
import ./rules/sketch { ancestors, at, grown_at, heir_at }
import ./words

with test_tabs

// The middle of a founder's body, found by its color near where they started.
fn founder_in(tab: BrowserTab, column: Int) -> Point {
  start = playing.spot(tab, column, 23)
  var body = List<Point>()
  for across in -27..=27 by 3 {
    for down in -6..=60 by 3 {
      place = Point { x: start.x + F64(across), y: start.y + F64(down) }
      if pixel(tab, place.x, place.y) == colors.founder_body { body.push(place) }
    }
  }

  expect not body.is_empty()
  count = F64(body.size)
  Point { x: body.sum(place => place.x) / count, y: body.sum(place => place.y) / count }
}

// What the line says to the mouse there, and then to a finger.
fn lines_at(tab: BrowserTab, place: Point) -> (Text, Text) {
  tab.point_at(canvas(), place.x, place.y)
  pointed = report(tab)
  tab.hover("Look")
  tab.finger_down(canvas(), place.x, place.y)
  tab.finger_up()
  (pointed, report(tab))
}

test "Look finds each founder at their middle, wherever they've drifted to" {
  set_time_limit(120s)
  tab = open_paused(first_city(), width: 1280, height: 800)
  tab.click("Look")
  for _ in 0..4 {
    for (name, column) in [("Tala", 5), ("Nimu", 7), ("Quelith", 9)] {
      line = "The open sea, at level 8. {name} is here, and can bear levels 7 to 8."
      expect lines_at(tab, founder_in(tab, column)) == (line, line)
    }

    wait(2500ms)
  }
}

// There's someone in each kind of open cell, an egg, and a row of people in windows and in the sea.
fn crowded_city() -> City {
  lines = ["WWWWWWWW######W"] + ["#"].repeat(18) + [".DFNHN", "#", "#", "#"]
  in_windows = [0, 1, 2, 3, 4, 5, 6, 7, 14].map(column => heir_at(at(column, 0), 2))
  in_rooms = [0, 1, 2, 3, 4].map(column => heir_at(at(column, 19), 7))
  egg = Resident { ..heir_at(at(5, 19), 7), age: 0 }
  in_the_sea = [0, 1, 2, 3, 4, 5, 6, 7, 14].map(column => grown_at(at(column, 23), 8))
  city_of(lines, ancestors(3) + in_windows + in_rooms + [egg] + in_the_sea)
}

test "Look gives the line for anyone's own cell, at the place where they're drawn" {
  set_time_limit(120s)
  town = crowded_city()
  sight = look_over(town)
  for who, one in town.habitat.residents {
    place = sight.shot.screen_at(people.place_of(town.habitat, who, Stride {}, 0.0))
    line = words.place_and_people(town, one.at)
    expect lines_at(sight.tab, place) == (line, line)
  }
}

test "whenever anyone is at rest, their middle is taken for their own cell" (ms: u32) {
  habitat = crowded_city().habitat
  for who, one in habitat.residents {
    place = people.place_of(habitat, who, Stride {}, F64(ms) / 1000.0)
    expect people.cell_around(habitat.shell, place) == one.at
  }
}

test "only Look reaches past the grid, and not into the empty sky" {
  set_time_limit(120s)
  var town = first_city()
  town.habitat = town.habitat.with_tile(at(5, 0), :window)
  sight = look_over(town)
  (tab, nothing) = (sight.tab, "Point at a place to see what’s there, and who.")
  for (x, y) in [(270.0, -10.0), (330.0, -40.0), (-10.0, 1450.0)] {
    expect lines_at(tab, sight.shot.screen_at(Point { x, y })) == (nothing, nothing)
  }

  dome = sight.shot.screen_at(Point { x: 330.0, y: -10.0 })
  tab.point_at(canvas(), dome.x, dome.y)
  expect report(tab).starts_with("A window.")
  tab.press("6")
  expect report(tab).starts_with("Let a chamber or a fitting freeze")
  click(tab)
  expect tab.stored(:local, save_key) == save_of(town)
}

test "Look says what stone, salt and a buried relic are" {
  tab = open_paused(first_city(), width: 1280, height: 800)
  tab.click("Look")
  for (column, row, line) in [
    (7, 18, "Stone. It can’t be melted."),
    (12, 20, "Salt. It can’t be melted, but a farm beside it feeds 4."),
    (4, 20, "Something glints in the ice of layer 7. Melt it out."),
  ] {
    playing.point(tab, column, row)
    expect report(tab) == line
  }
}
