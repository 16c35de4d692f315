import json
import random
import ./cities { city_of, first_release }
import ./goal
import ./life
import ./player
import ./resident { Resident }
import ./sketch { ancestors, at, grown_at, heir_at }

test "a new city has three founders, and food for two more" {
  town = City(1)
  expect town.generation(8) == Generation { level: 8, grown: 3, food: 5, farms: 1 }
  expect town.generation(7) == Generation { level: 7 }
  expect town.income() == 3 and town.tide() == 1
}

test "a farm feeds those who hatched at its pressure, and twice as many beside salt" {
  // The lower farm is in layer 8, but it's joined to the chambers in layer 7.
  town = city_of(["F*", "F#", "##"], [])
  expect town.generation(7).food == 6 and town.generation(8).food == 3
}

test "only grown residents who are fed give warmth" {
  grown = heir_at(at(0, 20), 7)
  child = Resident { ..grown, age: 30 }

  // Their founder gives one too.
  expect city_of(["F", "#", "#"], ancestors(8) + [grown, child]).income() == 1 + 1
  expect city_of(["F", "#", "#"], ancestors(8) + [grown, grown, grown]).income() == 2 + 1
}

test "a city that the first release saved still loads" {
  town = json.decode<City>(first_release)
  expect json.encode(town) == first_release.trim() and town.habitat.stargazer is not none
}

// The plain player's game on seed 4, at the beat when someone first gets into the window. It guards
// how a game with no hearth goes: each price, route, egg and random step leaves its mark here.
const first_in_a_window: Str = embed "golden/first-in-a-window.json"

test "the same ice and the same cuts always lead to the very same city" {
  set_time_limit(120s)
  expect json.encode(player.play_until(4, player.has_someone_in_a_window))
    == first_in_a_window.trim()
  town = player.won(4)
  expect town.tide_of_stars() == 82 and town.habitat.residents.size == 32
}

test "a saved city isn't loaded if its stargazer hatched at level 3" {
  town = json.decode<City>(first_release)
  elder = town.habitat.residents.find_where(one => one.home == 3) else panic("nobody hatched at 3")
  forged = first_release.replace(`"stargazer":24`, "\"stargazer\":{elder}")
  expect json.try_decode<City>(forged) is none
}

// Each number in the text starts at one of these places.
fn number_starts(text: Str) -> List<Int> {
  List
    .filled_by(text.size - 1, index => index + 1)
    .filter(index => text[index].is_digit() and not text[index - 1].is_digit())
}

test "a saved city with one number changed either isn't loaded, or plays on" (
  seed: u32,
  number: u16,
) {
  starts = number_starts(first_release)
  start = starts[random.new(seed).below(starts.size)]
  end = first_release.bytes.skip(start, ascii_set("0123456789"))
  var town =
    json.try_decode<City>("{first_release[..start]}{number}{first_release[end..]}") else return
  for _ in 0..beats_per_tide { life.advance(edit town) }
  expect json.try_decode<City>(json.encode(town)) == town and goal.next_goal(town) == :done
}
