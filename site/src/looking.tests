// The page's tests of finding someone with Look.
import test_tabs { BrowserTab, wait }
import ./camera { Point }
import ./playing { canvas, first_city, open_paused, report }

with test_tabs

// The middle of a founder's body, found by its color near where they started.
fn founder_in(tab: BrowserTab, column: Int) -> Point {
  start = playing.spot(tab, column, 23)
  var body = List<Point>()
  for across in -27..=27 by 3 {
    for down in -6..=60 by 3 {
      place = Point { x: start.x + F64(across), y: start.y + F64(down) }
      seen = tab.color_at(canvas(), place.x, place.y)
      if (seen.r, seen.g, seen.b) == (177, 207, 241) { body.push(place) }
    }
  }

  expect not body.is_empty()
  count = F64(body.size)
  Point { x: body.sum(place => place.x) / count, y: body.sum(place => place.y) / count }
}

// What the line says to the mouse there, and then to a finger.
fn lines_at(tab: BrowserTab, place: Point) -> (Text, Text) {
  tab.point_at(canvas(), place.x, place.y)
  pointed = report(tab)
  tab.hover("Look")
  tab.finger_down(canvas(), place.x, place.y)
  tab.finger_up()
  (pointed, report(tab))
}

test "Look finds each founder at their middle, wherever they've drifted to" {
  set_time_limit(120s)
  tab = open_paused(first_city(), width: 1280, height: 800)
  tab.click("Look")
  for _ in 0..4 {
    for (name, column) in [("Tala", 5), ("Nimu", 7), ("Quelith", 9)] {
      line = "The open sea, at level 8. {name} is here, and can bear levels 7 to 8."
      expect lines_at(tab, founder_in(tab, column)) == (line, line)
    }

    wait(2500ms)
  }
}
