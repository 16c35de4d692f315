// A whole game: the habitat, the warmth that pays for it, and what has happened so far.
import json { Json }
import ./food
import ./grid { Cell, Level, sea_level }
import ./habitat { Habitat }
import ./hearth
import ./terrain

pub const beats_per_tide = 8
pub const starting_warmth = 40

pub type Event =
  | first_hatched(who: Size, level: Level)
  | relic_found(layer: Level)
  | stars_seen(who: Size)
  | hearth_lit(level: Level)

pub data Entry { tide: Int, event: Event }

pub data City {
  seed: Size,
  habitat: Habitat,
  relics: List<Cell>,  // Those that are still buried.
  warmth: Size = starting_warmth,
  beat: Size = 0,
  chronicle: List<Entry> = [],
}

pub City is Json

pub fn City.new(seed: Size) -> City {
  made = terrain.generate(seed)
  City { seed, habitat: made.habitat, relics: made.relics }
}

pub fn City.tide(self) -> Int { @beat / beats_per_tide + 1 }

pub fn City.record(edit self, event: Event) { @chronicle.push(Entry { tide: @tide(), event }) }

pub fn City.tide_of_stars(self) -> Int? {
  @chronicle.first_where(entry => entry.event is :stars_seen(_))?.tide
}

pub fn City.relics_found(self) -> Int { @chronicle.count(entry => entry.event is :relic_found(_)) }

// The people who hatched at one pressure, and what the city has for them there.
pub data Generation {
  level: Level,
  grown: Int = 0,
  young: Int = 0,  // Eggs and children.
  food: Int = 0,   // How many the farms at this pressure can feed.
  farms: Int = 0,
}

pub fn Generation.size(self) -> Int { @grown + @young }

pub fn Generation.has_spare_food(self) -> Bool { @size() < @food }

// Each grown resident who is fed gives one warmth a tide.
pub fn Generation.income(self) -> Int { min(@grown, @food) }

pub fn City.generation(self, level: Level) -> Generation {
  claim result.level == level
  claim result.grown == @habitat.grown_at(level)
    and result.grown + result.young == @habitat.headcount(level)
  claim result.food == food.mouths_fed(@habitat.shell, level)
  claim result.farms == food.farms_at(@habitat.shell, level)

  harvest = food.harvest(@habitat.shell, level)
  Generation {
    level,
    grown: @habitat.residents.count(one => one.home == level and one.stage() == :grown),
    young: @habitat.residents.count(one => one.home == level and one.stage() != :grown),
    food: harvest.food,
    farms: harvest.farms,
  }
}

// From the top down.
pub fn City.generations(self) -> List<Generation> {
  List.filled_by(sea_level, index => @generation(index + 1))
}

pub fn City.income(self) -> Int {
  claim result == @habitat.fed_grown() + hearth.extra_due(@habitat)

  @generations().sum(generation => generation.income()) + hearth.extra_warmth(@habitat)
}

// How many a farm in this cell would feed.
pub fn City.yield_at(self, cell: Cell) -> Int { food.yield_at(@habitat.shell, cell) }
