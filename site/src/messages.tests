import random
import ./rules/cities {
  after_cut, city_of, nearly_square_city, one_farm_for, square_city, square_city_with,
}
import ./rules/habitat { Habitat }
import ./rules/hearth
import ./rules/resident { Resident }
import ./rules/sketch { ancestors, at, from_row, grown_at, heir_at }

// What the line says to a mouse that points at the cell.
fn said(town: City, tool: Tool?, cell: Cell) -> Message {
  of_preview(town, preview.of(town, tool, cell))
}

// Its level 7 neighborhood has four chambers, and goes right up to the layer above. The first
// resident is called Ora.
fn lower_town(residents: List<Resident>) -> City {
  city_of([".#", ".*", "N.", "D#", ".#"], residents)
}

test "a cut that would endanger someone says who, and why" {
  town = lower_town([grown_at(at(1, 20), 8)])
  shown = preview.of(town, :melt, at(0, 17))
  expect shown.verdict == :refused and shown.at_risk() == 0
  expect of_preview(town, shown).sentence
    == "This would put Ora at level 6, and they can only bear levels 7 to 8."
}

test "a cut that changes the pressure of other chambers says so first" {
  town = lower_town(ancestors(8) + [heir_at(at(1, 20), 7)])
  shown = preview.of(town, :melt, at(0, 17))
  expect shown.verdict == :allowed
  expect shown.shifts.map(shift => shift.cell) == [at(0, 18), at(0, 19), at(0, 20), at(1, 20)]
  expect of_preview(town, shown).sentence
    == "Melt a chamber at level 6, for 8 warmth. 4 other chambers would go from level 7 to 6."
}

test "a price is shown even if it's too high" {
  town = lower_town([grown_at(at(1, 20), 8)])
  expect said(City { ..town, warmth: 6 }, :farm, at(0, 19)).verdict == :allowed
  poor = City { ..town, warmth: 4 }
  shown = preview.of(poor, :farm, at(0, 19))
  expect shown.verdict == :costly and shown.cost == 6
  expect of_preview(poor, shown).sentence
    == "Plant a farm that feeds 4 at level 7, for 6 warmth. You need 2 more."
}

test "looking tells who is there, and an egg goes by its parent's name" {
  parent = grown_at(at(1, 20), 8)
  egg = Resident { ..grown_at(at(0, 20), 7), age: 0, parent: 0 }
  town = lower_town([parent, egg, parent])
  expect said(town, none, at(0, 20)).sentence
    == "A nursery at level 7. Ora’s egg is here, and can bear level 7."
  expect said(town, none, at(1, 20)).sentence
    == "A chamber at level 7. Ora is here, with 1 other, and can bear levels 7 to 8."
}

test "the first 240 residents have different names" {
  town = lower_town([])
  expect Set.of(List.filled_by(240, who => words.name_of(town, who))).size == 240
}

test "the player is warned before lowering an empty neighborhood beyond everyone's reach" {
  shown = said(lower_town([grown_at(at(0, 23), 8)]), :melt, at(0, 17))
  expect shown.sentence.ends_with("from level 7 to 6, which nobody can bear yet.")
}

test "an idle nursery says why" {
  founders = [grown_at(at(5, 23), 8)]
  hungry = city_of(["N", "D", "N"], founders)
  expect said(hungry, none, at(0, 20)).sentence == "A nursery at level 7. It needs another farm."
  expect said(hungry, none, at(0, 22)).sentence
    .ends_with("It’s not the highest in any parent’s reach.")
  fed = city_of(["NF", "D#", "N#"], founders)
  expect said(fed, none, at(0, 20)).sentence == "A nursery at level 7."
}

test "each other refusal gives its own reason" {
  town = lower_town([grown_at(at(1, 20), 8), Resident { ..heir_at(at(0, 20), 7), age: 0 }])
  expect said(town, :refreeze, at(1, 20)).sentence == "Ora would be frozen in."
  expect said(town, :refreeze, at(0, 20)).sentence == "Ora’s egg would be frozen in."
  expect said(town, :window, at(0, 19)).sentence == "A window has to be in the very top row."

  shaft = city_of([".", ".", ".", ".", "#", "#", "#", "#"], ancestors(8) + [heir_at(at(0, 16), 7)])
  shown = said(shaft, :melt, at(0, 14))
  expect shown.verdict == :refused and shown.sentence.contains("spans three layers would cave in")
}

test "a hearth is in the way of other fittings, and can be refrozen unless someone is in it" {
  town = city_of(["HH", "D#", ".#"], [grown_at(at(0, 20), 8)])
  expect of_preview(town, preview.of_attempt(town, :farm, at(1, 20))).sentence
    == "A hearth is in the way. Refreeze it first."
  expect said(town, :refreeze, at(1, 20)).verdict == :allowed
  shown = said(town, :refreeze, at(0, 20))
  expect shown.verdict == :refused and shown.sentence == "Ora would be frozen in."
}

fn look_at_first(row: Int, lines: [Str]) -> Text {
  said(city_of(from_row(row, lines), []), none, at(0, row)).sentence
}

test "looking at a hearth says that it's lit, or all that it lacks" {
  expect look_at_first(18, ["HN", "F."]) == "A lit hearth at level 7."
  expect look_at_first(18, ["HNDF", ".."]) == "A cold hearth at level 7. It needs a farm."
  expect look_at_first(0, ["HW"]) == "A cold hearth at level 1. It needs a nursery and a farm."
  expect look_at_first(3, ["H"])
    == "A cold hearth at level 2. It needs a nursery, a farm and a great hall (eight chambers)."
  expect look_at_first(21, ["HN", "F."])
    == "A cold hearth at level 8. It needs to be higher, as no hearth is ever lit at level 8."
}

test "refreezing a room's top is free, and says that the pressure under it would rise" {
  town = city_of([".", ".", "#", "#", "#", "#"], [grown_at(at(0, 23), 8)])
  expect said(town, :refreeze, at(0, 17)).sentence
    == "Let this freeze solid, for nothing. 1 other chamber would go from level 6 to 7."
}

test "taking out a door says what it would do to the chambers under it" {
  town = city_of([".#", "D#", ".#", ".#", ".#", "D#", ".#"], ancestors(8) + [heir_at(at(0, 20), 7)])
  expect said(town, :melt, at(0, 17)).sentence
    == "Take out this door, for nothing. 3 other chambers would go from level 7 to 6."
}

test "a cut may shut someone in, with no warning" {
  shown = said(lower_town([grown_at(at(1, 20), 8)]), :refreeze, at(0, 21))
  expect shown.verdict == :allowed and shown.sentence == "Let this freeze solid, for nothing."
}

test "a cut that takes away a level's food warns of it, and is still allowed" {
  shown = said(one_farm_for(2), :refreeze, at(7, 19))
  expect shown.verdict == :allowed
  expect shown.sentence
    == "Let this freeze solid, for nothing. Level 7 would have food for 0 of its 2."
  expect said(City { ..one_farm_for(2), warmth: 5 }, :melt, at(7, 17)).sentence
    == "Melt a chamber at level 6, for 8 warmth. 3 other chambers would go from level 7 to 6. "
      + "Level 7 would have food for 0 of its 2. You need 3 more."
}

test "a level that's short already is only warned of by a cut that lowers its food" {
  town = one_farm_for(3)
  expect said(town, :melt, at(6, 20)).sentence == "Melt a chamber at level 7, for 4 warmth."
  expect said(town, :refreeze, at(7, 20)).sentence == "Let this freeze solid, for nothing."
  expect said(town, :refreeze, at(7, 19)).sentence.ends_with("would have food for 0 of its 3.")
}

test "a warning of hunger comes before the request to tap again" {
  town = one_farm_for(2)
  expect of_first_tap(town, preview.of_attempt(town, :refreeze, at(7, 19))).sentence
    .ends_with("Level 7 would have food for 0 of its 2. Tap again to confirm.")
}

test "a cut that changes a hearth's pressure changes its wish" {
  shown = said(square_city(), :melt, at(9, 17))
  expect shown.verdict == :allowed and shown.is_warning
  expect shown.sentence
    == "Melt a chamber at level 6, for 8 warmth. "
      + "6 other chambers would go from level 7 to 6, which nobody can bear yet. "
      + "Level 7 would have no lit hearth."
}

test "the loss of a hearth comes after hunger, and before a want of warmth" {
  town = City { ..square_city_with([at(0, 23)]), warmth: 5 }
  expect said(town, :melt, at(9, 17)).sentence.ends_with(
    "Level 7 would have food for 0 of its 1. Level 7 would have no lit hearth. You need 3 more."
  )
}

test "only a level's first lit hearth and its last are mentioned, and cutting people off isn't" {
  expect said(nearly_square_city(), :hearth, at(10, 18)).sentence
    == "Fit a hearth at level 7, for 24 warmth. Level 7 would have a lit hearth."
  town = square_city_with([at(0, 23)])
  expect said(town, :hearth, at(10, 19)).sentence == "Fit a hearth at level 7, for 20 warmth."

  freezing = "Let this freeze solid, for nothing."
  expect said(town, :refreeze, at(9, 19)).sentence
    == freezing + " Level 7 would have no lit hearth."
  expect said(after_cut(town, :hearth, 6, 19), :refreeze, at(6, 19)).sentence == freezing
  expect said(town, :refreeze, at(7, 20)).sentence == freezing
}

// A farm feeds two who hatched at its level, or four beside salt, and the sea feeds three at level
// 8. This shares nothing with `food`, so that it can check it.
fn fed_at(habitat: Habitat, level: Int) -> Int {
  var fed = if level == 8 { 3 } else { 0 }
  for farm in habitat.shell.cells_with(:farm) {
    is_salted = grid.neighbors(farm).any(cell => habitat.shell.tile(cell) == :salt)
    if habitat.shell.level(farm) == level {
      fed += if is_salted { 4 } else { 2 }
    }
  }

  fed
}

// Random rooms in rows 16 to 22 of three columns, and up to six more of each of levels 6 to 8, who
// are in the rooms wherever they can be.
fn drawn_town(edit rng: random.Rng) -> City {
  marks = "FFFF..D*###"
  lines = List.filled_by(7, index => {
    row = List.filled_by(3, _ => "{Char(marks[rng.below(marks.size)])}").join("")
    if index == 1 or index == 4 { row.replace("F", "D").replace(".", "#") } else { row }
  })

  ice = sketch.sketch(lines)
  var residents = ancestors(6)
  for ancestor in ancestors(6) {
    for _ in 0..rng.below(7) {
      cell = at(rng.below(3), 16 + rng.below(8))
      one = Resident { ..ancestor, age: if rng.chance(0.7) { resident.grown_age } else { 30 } }
      residents.push(if one.can_enter(ice, cell) { Resident { ..one, at: cell } } else { one })
    }
  }

  City { ..city_of(lines, residents), warmth: rng.below(30) }
}

test "in any city, a preview warns of just the hunger that its cut would bring" (seed: u32) {
  set_time_limit(120s)
  var rng = random.new(seed)
  town = drawn_town(edit rng)
  for cell in List.filled_by(8 * 3, index => at(index % 3, 15 + index / 3)) {
    for tool in [Tool.melt, :farm, :refreeze] {
      var cut = City { ..town, warmth: 1000 }
      building.build(edit cut, tool, cell) catch _ { continue }
      var expected = List<Text>()
      for level in 1..=8 {
        (before, after) = (fed_at(town.habitat, level), fed_at(cut.habitat, level))
        mouths = town.habitat.residents.count(one => one.home == level)
        if after < before and after < mouths {
          expected.push("Level {level} would have food for {after} of its {mouths}")
        }
      }

      parts = said(town, tool, cell).sentence.split('.').list().map(part => Text(part.trim()))
      expect parts.filter(part => part.contains("food")) == expected
    }
  }
}

test "in any city, a preview's words name just the levels that its cut would light or put out" (
  seed: u32,
) {
  set_time_limit(120s)
  var rng = random.new(seed)
  marks = "HHNNFF..D##"
  lines =
    List.filled_by(4, _ => List.filled_by(5, _ => "{Char(marks[rng.below(marks.size)])}").join(""))
  town = city_of(
    from_row(16, (lines + ["D"]).map(line => line[..])),
    ancestors(8) + [heir_at(at(0, 20), 7)],
  )
  before = hearth.lit_levels(town.habitat.shell)
  for cell in List.filled_by(20, index => at(index % 5, 16 + index / 5)) {
    for tool in [Tool.melt, :door, :hearth, :refreeze] {
      var cut = City { ..town, warmth: 1000 }
      building.build(edit cut, tool, cell) catch _ { continue }
      after = hearth.lit_levels(cut.habitat.shell)
      var expected = List<Text>()
      for level in 1..=8 {
        if after.has(level) and not before.has(level) {
          expected.push("Level {level} would have a lit hearth")
        }

        if before.has(level) and not after.has(level) {
          expected.push("Level {level} would have no lit hearth")
        }
      }

      parts = said(town, tool, cell).sentence.split('.').list().map(part => Text(part.trim()))
      expect parts.filter(part => part.ends_with("lit hearth")) == expected
    }
  }
}
