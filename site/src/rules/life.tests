import ./building { Tool }
import ./cities { city_of }
import ./player
import ./sketch { ancestors, at, grown_at, heir_at }

fn after(take town: City, beats: Int) -> City {
  for _ in 0..beats { advance(edit town) }
  town
}

fn birthplaces(town: City) -> List<Cell> {
  town.habitat.residents.filter(one => one.parent is not none).map(one => one.birthplace)
}

test "the founders lay until their farm has no food to spare" {
  expect birthplaces(after(City(1), 400)) == [at(6, 21), at(6, 21)]
}

test "warmth comes in once a tide" {
  expect after(City(1), 7).warmth == 40
  expect after(City(1), 8).warmth == 43
  expect after(City(1), 16).warmth == 46
}

test "a parent swims past a ready nursery to lay in a higher one" {
  town = after(city_of(["NF", "D#", "NF"], [grown_at(at(1, 23), 8)]), 400)
  expect birthplaces(town) == [at(0, 20), at(0, 20)]
  expect town.chronicle.map(entry => entry.event) == [:first_hatched(1, 7)]
}

test "nobody settles for a lower nursery when the highest has no food" {
  town = city_of(["N#", "D#", "NF"], [grown_at(at(1, 23), 8)])
  expect birthplaces(after(town, 400)) == []
}

test "a parent rests for six tides before laying again" {
  town = city_of(["NNF", "###", "###"], [grown_at(at(0, 20), 8)])
  expect birthplaces(after(town, 48)).size == 1
  expect birthplaces(after(town, 52)).size == 2
}

test "parents who arrive at once don't share a nursery, or lay more than can be fed" {
  parents = [0, 0, 1, 2, 3].map(column => grown_at(at(column, 20), 8))
  town = after(city_of(["NNNNF", "#####", "#####"], parents), 20)
  expect birthplaces(town).size == 2 and birthplaces(town)[0] != birthplaces(town)[1]
}

// A window at level 1, over a door and a chamber at level 2. Five ancestors come first.
fn observatory(residents: List<resident.Resident>) -> City {
  city_of(["W", ".", "D", ".", "."] + List.filled(18, "#"[..]), ancestors(4) + residents)
}

test "only someone who hatched at level 2 or above goes to the window, and only once" {
  elder = heir_at(at(0, 3), 3)
  expect after(observatory([elder]), 200).habitat.stargazer is none
  town = after(observatory([elder, heir_at(at(0, 4), 2), heir_at(at(0, 4), 2)]), 200)
  expect town.habitat.stargazer == 6
  expect town.chronicle == [city.Entry { tide: 1, event: :stars_seen(6) }]
}

test "however the player builds, people only take single steps and never change their home" (
  seed: u8,
) {
  var town = City { ..City(seed), warmth: 100_000 }, rng = random.new(seed)
  for _ in 0..60 {
    tool = rng.choice(Tool.all) else Tool.melt
    building.build(edit town, tool, at(5 + rng.below(5), 17 + rng.below(6))) catch _ {}
    before = copy town.habitat.residents
    advance(edit town)
    for who, one in before {
      now = town.habitat.residents[who]
      expect now.home == one.home and (now.at == one.at or grid.neighbors(one.at).has(now.at))
    }
  }
}

test "someone who's shut away from the window doesn't stop another from going to it" {
  town = observatory([heir_at(at(14, 6), 3), heir_at(at(14, 3), 2), heir_at(at(0, 4), 2)])
  expect after(town, 200).habitat.stargazer == 7
}

test "Ileo gets into the first city's window at beat 650, and sees the stars at 651" {
  town = player.window_city()
  expect town.beat == 648 and not player.has_someone_in_a_window(after(town, 1))
  arrived = after(town, 2)
  ileo = arrived.habitat.residents.find_where(one => one.at == at(5, 0)) else panic("it's empty")
  expect arrived.habitat.stargazer is none
  expect after(town, 3).habitat.stargazer == ileo
}

test "of two who are in windows, the one who was laid first sees the stars, and not an elder" {
  lines = ["W...W", "##.##", "##D##", "##.##"] + List.filled(19, "#"[..])
  (first, second) = each((at(0, 0), at(4, 0)), (at(4, 0), at(0, 0)))
  watchers = [heir_at(at(2, 0), 2), heir_at(first, 2), heir_at(second, 2)]
  town = after(city_of(lines, ancestors(3) + watchers), 1)
  expect town.habitat.stargazer == 7 and town.habitat.residents[7].at == first
  expect town.chronicle == [city.Entry { tide: 1, event: :stars_seen(7) }]
}
