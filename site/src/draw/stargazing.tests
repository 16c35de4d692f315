import test_tabs { wait }
import ../rules/cities { nearly_there, with_residents }
import ../rules/life
import ../rules/resident { Resident }
import ../rules/sketch { at }
import ./reading { look_over, sight_of }

with test_tabs

test "the ending's line of ancestors passes behind a resident, and doesn't run into their face" {
  set_time_limit(120s)
  var town = nearly_there()
  while town.habitat.stargazer is none { life.advance(edit town) }

  // The line goes straight down column 3, and someone in a door keeps near its middle.
  door = at(3, 11)
  onlooker = Resident { ..town.habitat.residents[5], at: door }
  town.habitat = with_residents(town.habitat.with_tile(door, :door), [onlooker])
  sight = look_over(town)
  sight.tab.click("See the ending again")
  wait(4s)
  ended = sight_of(sight.tab)
  colors = List.filled_by(48, step => ended.color(door, 0.0, 0.5 * F64(step) - 24.0))

  // The face is hsl(348 70% 82%).
  face = (241, 177, 190)
  expect colors.count(color => color == face) >= 16
  brow = colors.find(face) else panic("there's no face")
  expect colors[0].0 > 240 and colors[brow - 2] == (16, 20, 40)
}
