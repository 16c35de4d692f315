// Names, and the sentences that describe a place.
import ./rules/city { City }
import ./rules/food
import ./rules/grid { Cell, Level, layer_of, sea_level, top_level }
import ./rules/hearth { Need }
import ./rules/nesting
import ./rules/resident { Resident }
import ./rules/wish { Wish }

const name_starts: List<Text> = [
  "Il", "Or", "Sev", "Um", "Tal", "Nim", "Quel", "Esh", "Vo", "Mir", "Ash", "Pel", "Zun", "Lir",
  "Oth", "Ben",
]

const name_ends: List<Text> = [
  "a", "u", "ith", "o", "en", "ara", "is", "umi", "el", "oa", "ix", "una", "im", "eo", "ai",
]

// The two lists' sizes have no common factor, so the first 240 residents all have different names.
pub fn name_of(town: City, who: Size) -> Text {
  name_starts[(who + town.seed).floor_mod(name_starts.size)] + name_ends[who % name_ends.size]
}

// As in "Oru" or "Oru's egg".
pub fn mention(town: City, who: Size) -> Text {
  one = town.habitat.residents[who]
  if one.stage() == :egg and one.parent is some(parent) { return "{name_of(town, parent)}’s egg" }
  name_of(town, who)
}

// As in "levels 6 to 8".
pub fn range_of(one: Resident) -> Text {
  if one.stage() == :egg { return "level {one.home}" }
  (least, most) = (one.home - resident.levels_up, one.home + resident.levels_down)
  "levels {max(least, top_level)} to {min(most, sea_level)}"
}

pub fn place(town: City, cell: Cell) -> Text {
  level = town.habitat.shell.level(cell)
  match town.habitat.shell.tile(cell) {
    :ice if town.relics.has(cell) => "Something glints in the ice of layer {level}. Melt it out."
    :ice => "Solid ice, in layer {level}."
    :stone => "Stone. It can’t be melted."
    :salt => "Salt. It can’t be melted, but a farm beside it feeds {food.salted_farm_yield}."
    :sea => "The open sea, at level {level}."
    :hollow => "A chamber at level {level}."
    :door => "A pressure door at level {level}."
    :farm => "A farm that feeds {town.yield_at(cell)} at level {level}."
    :nursery => "A nursery at level {level}.{idleness(town, cell)}"
    :window => "A window. Only those who hatch at level 2 or 1 can come here."
    :hearth => {
      needs = hearth.lacks(town.habitat.shell, cell)
      if needs.is_empty() { return "A lit hearth at level {level}." }
      "A cold hearth at level {level}. It needs {list_of(needs)}."
    }
  }
}

pub table wish_name(wanted: Wish) -> Str {
  :square       => "a square"
  :street       => "a street"
  :salt_garden  => "a salt garden"
  :tower        => "a tower"
  :twin_cradles => "twin cradles"
  :great_hall   => "a great hall"
  :view         => "a view"
}

pub table what_it_takes(wanted: Wish) -> Str {
  :square       => "four chambers, two by two"
  :street       => "five chambers side by side"
  :salt_garden  => "two farms, each beside salt"
  :tower        => "four chambers, one directly above another"
  :twin_cradles => "two nurseries in the same row"
  :great_hall   => "eight chambers"
  :view         => "a window"
}

// As in "a nursery, a farm and a view (a window)".
pub fn list_of(needs: [Need]) -> Text {
  require not needs.is_empty()

  names = needs.map(need => need_name(need))
  last = names.size - 1
  if last == 0 { names[0] } else { "{names[..last].join(", ")} and {names[last]}" }
}

fn need_name(need: Need) -> Text {
  match need {
    :nursery => "a nursery"
    :farm => "a farm"
    :wish(wanted) => "{wish_name(wanted)} ({what_it_takes(wanted)})"
    :higher_level => "to be higher, as no hearth is ever lit at level {sea_level}"
  }
}

// Says why an empty nursery is going to stay empty, if it is.
fn idleness(town: City, nursery: Cell) -> Str {
  shell = town.habitat.shell
  if town.habitat.nests_in_use().has(nursery) { return "" }
  others = shell.cells_with(:nursery).filter(cell => cell != nursery)
  parents =
    town.habitat.residents.filter(one => one.stage() == :grown and one.can_enter(shell, nursery))
  if not parents.any(one => nesting.choose(shell, one, others)?.nursery == nursery) {
    return " It’s not the highest in any parent’s reach."
  }

  if town.generation(shell.level(nursery)).has_spare_food() {
    ""
  } else {
    " It needs another farm."
  }
}

pub fn place_and_people(town: City, cell: Cell) -> Text {
  residents = town.habitat.residents
  who = residents.find_where(one => one.at == cell) else return place(town, cell)
  others = residents.count(one => one.at == cell) - 1
  company = if others > 0 { ", with {others.with_noun("other", "others")}" } else { "" }
  "{place(town, cell)} {mention(town, who)} is here{company}, and can bear {range_of(residents[who])}."
}
