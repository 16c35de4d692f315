// What the ending draws: the thread of ancestors, and everyone in front of it.
import browser
import ../camera { Point, center_of }
import ../rules/city { City }
import ../rules/spotlight { Stargazing }
import ../words
import ./brush { Pen, disc, glow, outline, pill }
import ./people { Stride }
import ./scenery { Bounds }

pub fn paint(pen: Pen, town: City, ending: Stargazing, seen: Bounds, stride: Stride, time: F64) {
  thread(pen, town, ending, time)
  for who, one in town.habitat.residents {
    // The stargazer is at the lookout, even if they've swum off since.
    place = if who == ending.who {
      people.spot_in(town.habitat, who, ending.lookout, time)
    } else {
      people.place_of(town.habitat, who, stride, time)
    }

    // The thread is as pale as the people are, so it takes a dark rim to show that they're in
    // front.
    if seen.is_near(place) { people.paint(pen, who, one, place, time, is_rimmed: true) }
  }
}

// It goes from the stargazer back through the nursery of each ancestor, with the news running down
// it.
fn thread(pen: Pen, town: City, ending: Stargazing, time: F64) {
  residents = town.habitat.residents
  line = town.habitat.line_of(ending.who).reversed()
  var points: List<Point> = [center_of(ending.lookout)]
  for who in line { points.push(center_of(residents[who].birthplace)) }

  pen.begin_path()
  for point in points { pen.line_to(point.x, point.y) }
  outline(pen, "rgb(255 212 121 / 0.25)", 8.0)
  outline(pen, "#ffe9b8", 2.0)
  for index in 1..points.size {
    spark(pen, points[index - 1], points[index], (time / 2.0).floor_mod(1.0))
  }

  // Where several hatched in one nursery, the youngest is named.
  for index, who in line {
    if index > 0 and points[index] == points[index + 1] { continue }
    nest = points[index + 1]
    pill(pen, words.name_of(town, who), nest.x, nest.y + 33.0, "#ffe9b8")
  }
}

fn spark(pen: Pen, from: Point, to: Point, part: F64) {
  (x, y) = (from.x + (to.x - from.x) * part, from.y + (to.y - from.y) * part)
  glow(pen, x, y, 22.0, 45, 0.9)
  disc(pen, x, y, 3.5, "white")
}
