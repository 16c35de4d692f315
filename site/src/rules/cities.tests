// The cities that several files' tests start from, and ways to make others.
import json
import ./building { Tool }
import ./city { City, Entry }
import ./grid { Cell }
import ./habitat { Habitat }
import ./resident { Resident }
import ./sketch { at, grown_at, heir_at, sketch }

// It goes through the saved form, so it's none if the habitat would break any of its claims.
pub fn loaded_habitat(lines: [Str], residents: List<Resident>) -> Habitat? {
  var ice = sketch(lines)
  for one in residents {
    if grid.column_of(one.at) == 14 and ice.tile(one.at) == :ice {
      ice = ice.with_tile(one.at, :hollow)
    }
  }

  json.try_decode<Habitat>(json.fill(`{"shell": ?, "residents": ?}`, ice, residents))
}

// The rooms of any `ancestors` don't have to be drawn.
pub fn inhabited(lines: [Str], residents: List<Resident>) -> Habitat {
  loaded_habitat(lines, residents) else panic("no game could have this habitat")
}

pub fn with_residents(habitat: Habitat, more: [Resident]) -> Habitat {
  everyone = habitat.residents + more
  json.decode<Habitat>(
    json.fill(
      `{"shell": ?, "residents": ?, "stargazer": ?}`,
      habitat.shell,
      everyone,
      habitat.stargazer,
    )
  )
}

pub fn city_of(lines: [Str], residents: List<Resident>) -> City {
  City { seed: 1, habitat: inhabited(lines, residents), relics: [] }
}

// Its only resident is Ora, who's in the sea under this column.
pub fn one_founder(lines: [Str], column: Int = 14) -> City {
  city_of(lines, [grown_at(at(column, 23), 8)])
}

pub fn after_cut(take town: City, tool: Tool, column: Int, row: Int) -> City {
  building.build(edit town, tool, at(column, row))
  town
}

pub fn first_city() -> City { City(4) }

// A won city as the page's first release saved it, with Zunoa as its stargazer. Players may have
// saves like it, so it has to go on loading.
pub const first_release: Str = embed "golden/first-release.json"

// Everyone's first city, with a hearth at (9, 19) that only lacks a chamber at (10, 18).
pub fn nearly_square_city() -> City {
  var town = City { ..first_city(), warmth: 200 }
  for (tool, column, row) in [
    (Tool.door, 7, 20), (Tool.nursery, 7, 19), (Tool.farm, 8, 19), (Tool.hearth, 9, 19),
    (Tool.melt, 10, 19), (Tool.melt, 9, 18),
  ] {
    town = after_cut(town, tool, column, row)
  }

  town
}

pub fn square_city() -> City { after_cut(nearly_square_city(), :melt, 10, 18) }

// The square city, with someone grown who hatched at level 7 in each of these places.
pub fn square_city_with(places: [Cell]) -> City {
  town = square_city()
  City { ..town, habitat: with_residents(town.habitat, places.map(cell => heir_at(cell, 7))) }
}

// Two rooms at level 7 go up to the line of layer 6. Sevu is shut in the left one. The right one is
// empty, and Ora can get to it from the sea.
pub fn two_rooms() -> City {
  lines = ["###.##.", "###.##.", "######.", "######D", "######."]
  city_of(lines, [grown_at(at(14, 23), 8), grown_at(at(3, 19), 8)])
}

// Those who hatched at level 7 are in the sea. Its only farm is in an empty room of three chambers,
// which goes right up to the layer above.
pub fn one_farm_for(mouths: Size) -> City {
  lines = ["#######.", "#######F", "#######.", "#######D", "#######."]
  city_of(lines, [grown_at(at(9, 23), 8)] + [heir_at(at(3, 23), 7)].repeat(mouths))
}

// At tide 50, Voumi is two cells under a window. Their line goes back to Ora through a room in each
// layer, and Sevu is no relation.
pub fn nearly_there() -> City {
  lines = ["W", ".", "D", ".", ".", "#"] + ["#", "###.", "#"].repeat(5) + ["#", "#"]
  founder = grown_at(at(5, 23), 8)
  var residents = [founder, founder].list(), parent: Size = 0
  for (home, row) in [(7, 19), (6, 16), (5, 13), (4, 10), (3, 7)] {
    residents.push(Resident { ..grown_at(at(3, row), home), parent })
    parent = residents.size - 1
  }

  residents.push(Resident { ..grown_at(at(0, 2), 2), parent })
  City {
    ..city_of(lines, residents),
    beat: 392,
    warmth: 500,
    relics: [at(9, 9), at(9, 12)],
    chronicle: [Entry { tide: 3, event: :relic_found(7) }],
  }
}
