// What the player is told about a cell, before and after they use a tool on it.
import ./rules/building { Obstacle, Plan, Tool }
import ./rules/city { City }
import ./rules/food
import ./rules/grid { Cell, Level, cell_count, sea_level, top_level }
import ./rules/habitat { Danger, Habitat }
import ./rules/hearth
import ./rules/last_cut { Cut, Refusal }
import ./rules/shell { Fault, Shell, Tile }
import ./words

pub type Verdict = neutral | allowed | costly | refused

pub data Shift { cell: Cell, level: Level }

// The food that a level would be left with, and how many hatched or were laid there.
pub data Shortage { level: Level, food: Int, mouths: Int }

// A level that would have a lit hearth where it has none, or none where it has one.
pub data Lighting { level: Level, is_lit: Bool }

pub data Preview {
  cell: Cell,
  verdict: Verdict,
  sentence: Text,
  cost: Size? = none,
  shifts: List<Shift> = [],  // The other chambers whose pressure would change.
  shortages: List<Shortage> = [],
  lightings: List<Lighting> = [],
  at_risk: Size? = none,  // The resident for whose sake it's refused.
}

// What came of pressing Take back, which has no preview.
pub data Notice { verdict: Verdict, sentence: Text }

pub fn Preview.warns(self) -> Bool {
  not @shortages.is_empty() or @lightings.any(lighting => not lighting.is_lit)
}

// These are all the other places whose pressure would change, and what it would change to.
pub spec fn are_shifts(before: Shell, after: Shell, changed: Cell, shifts: [Shift]) -> Bool {
  every shift: Shift {
    shifts.has(shift)
      == (shift.cell != changed
        and shift.level == after.level(shift.cell)
        and shift.level != before.level(shift.cell))
  }
}

// These are all the levels whose food would fall, and be too little for their people.
pub spec fn are_shortages(before: Habitat, after: Shell, shortages: [Shortage]) -> Bool {
  every shortage: Shortage {
    shortages.has(shortage)
      == (shortage.food == food.mouths_fed(after, shortage.level)
        and shortage.mouths == before.headcount(shortage.level)
        and shortage.food < food.mouths_fed(before.shell, shortage.level)
        and shortage.food < shortage.mouths)
  }
}

// Everyone who had food would still have it.
pub spec fn keeps_fed(before: Habitat, after: Shell) -> Bool {
  every level: Level {
    min(before.headcount(level), food.mouths_fed(before.shell, level))
      <= food.mouths_fed(after, level)
  }
}

// These are all the levels that would gain their first lit hearth, or lose their last.
pub spec fn are_lightings(before: Shell, after: Shell, lightings: [Lighting]) -> Bool {
  opaque

  every lighting: Lighting {
    lightings.has(lighting)
      == (lighting.is_lit == hearth.has_lit_hearth(after, lighting.level)
        and lighting.is_lit != hearth.has_lit_hearth(before, lighting.level))
  }
}

// With no tool, the player is only looking.
pub fn of(town: City, tool: Tool?, cell: Cell) -> Preview {
  claim result.cell == cell

  // A cut is shown as allowed exactly when it would be built, and with the price that it would
  // have.
  claim (result.verdict == :allowed)
    == (tool is some(held) and building.can_build(town, held, cell))
  claim if tool is some(held) and building.is_allowed(town.habitat, held, cell) {
    result.verdict is :allowed | :costly
      and result.cost == building.cost_of(town.habitat, held, cell)
      and are_shifts(
        town.habitat.shell,
        town.habitat.shell.after(cell, held.makes),
        cell,
        result.shifts,
      )
  } else {
    result.cost is none and result.shifts.is_empty()
  }

  claim if tool is some(held) and building.is_allowed(town.habitat, held, cell) {
    are_shortages(town.habitat, town.habitat.shell.after(cell, held.makes), result.shortages)
  } else {
    result.shortages.is_empty()
  }

  claim if tool is some(held) and building.is_allowed(town.habitat, held, cell) {
    are_lightings(town.habitat.shell, town.habitat.shell.after(cell, held.makes), result.lightings)
  } else {
    result.lightings.is_empty()
  }

  // The harm: a cut with no warning takes the food from nobody who had it.
  claim if tool is some(held) and result.verdict == :allowed and result.shortages.is_empty() {
    keeps_fed(town.habitat, town.habitat.shell.after(cell, held.makes))
  }

  // Where the tool works on what's in the cell, anything but a want of warmth is shown as a
  // refusal.
  claim if tool is some(held) and building.works_on(held, town.habitat.shell.tile(cell)) {
    (result.verdict == :refused) == not building.is_allowed(town.habitat, held, cell)
  }

  // Whoever is pointed out would really be harmed.
  claim if result.at_risk is some(who) and tool is some(held) {
    who < town.habitat.residents.size
      and not habitat.is_safe_in(
        town.habitat.shell.after(cell, held.makes),
        town.habitat.residents[who],
      )
  }

  held = tool else return Preview { cell, verdict: :neutral, sentence: words.look_at(town, cell) }
  planned = building.plan(town, held, cell) catch refusal {
    return match refusal {
      Obstacle(:out_of_reach) => refused(cell, "No grown resident can get there yet.")
      Obstacle(_) => Preview { cell, verdict: :neutral, sentence: words.place(town, cell) }
      Fault(fault) => refused(cell, fault_sentence(fault))
      Danger(danger) => endangering(town, cell, danger)
    }
  }

  shifts = shifts_in(town, planned, cell)
  shortages = shortages_in(town, planned)
  lightings = lightings_in(town.habitat.shell, planned.habitat.shell)
  shortfall = planned.cost - town.warmth
  var sentence = "{offer(town, held, planned, cell)}, {price(planned.cost)}."
  if planned.reward > 0 { sentence.add(" A relic here will give {planned.reward}.") }
  if shifts.first() is some(shift) { sentence.add(" {shift_sentence(town, shifts, shift)}") }
  if held == :hearth { sentence.add(coldness(planned.habitat.shell, cell)) }
  for short in shortages {
    sentence.add(" Level {short.level} would have food for {short.food} of its {short.mouths}.")
  }

  for lighting in lightings { sentence.add(" {lighting_sentence(lighting)}") }
  if shortfall > 0 { sentence.add(" You need {shortfall} more.") }
  Preview {
    cell,
    verdict: if shortfall > 0 { :costly } else { :allowed },
    sentence,
    cost: planned.cost,
    shifts,
    shortages,
    lightings,
  }
}

// What's shown when a tool is tried on a cell. Pointing only names a cell that the tool doesn't
// work on, but this says why it doesn't.
pub fn of_attempt(town: City, tool: Tool?, cell: Cell) -> Preview {
  claim if tool is some(held) {
    (result.verdict == :refused) == not building.is_allowed(town.habitat, held, cell)
  }

  claim if result.verdict != :refused { result == of(town, tool, cell) }

  tile = town.habitat.shell.tile(cell)
  if tool is some(held) and not building.works_on(held, tile) {
    return refused(cell, wrong_tile_sentence(held, tile))
  }

  of(town, tool, cell)
}

// What a first tap shows.
pub fn of_tap(town: City, tool: Tool?, cell: Cell) -> Preview {
  var shown = of_attempt(town, tool, cell)
  if shown.verdict == :allowed { shown.sentence.add(" Tap again to confirm.") }
  shown
}

pub fn taken_back(cut: Cut) -> Notice {
  refund = if cut.paid > 0 { ", and its {cut.paid} warmth" } else { "" }
  Notice { verdict: :allowed, sentence: "Took back the last cut{refund}." }
}

pub fn not_taken_back(refusal: Refusal) -> Notice {
  match refusal {
    :no_cut => Notice { verdict: :neutral, sentence: "There’s no cut to take back." }
    :found_relic => Notice {
      verdict: :refused,
      sentence: "A cut that found a relic can’t be taken back.",
    }
  }
}

pub fn unsafe_to_take_back(town: City, danger: Danger) -> Notice {
  (_, harm) = harm_in(town, danger)
  Notice { verdict: :refused, sentence: "The last cut can’t be taken back now. {harm}" }
}

fn refused(cell: Cell, sentence: Str) -> Preview { Preview { cell, verdict: :refused, sentence } }

fn offer(town: City, tool: Tool, planned: Plan, cell: Cell) -> Text {
  level = planned.habitat.shell.level(cell)
  match tool {
    :melt if town.habitat.shell.tile(cell) == :door => "Take out this door"
    :melt => "Melt a chamber at level {level}"
    :door => "Fit a pressure door at level {level}"
    :nursery => "Fit a nursery at level {level}"
    :farm => "Plant a farm that feeds {town.yield_at(cell)} at level {level}"
    :window => "Open a window on whatever is above"
    :refreeze => "Let this freeze solid"
    :hearth => "Fit a hearth at level {level}"
  }
}

fn price(cost: Size) -> Text {
  if cost == 0 { "for nothing" } else { "for {cost} warmth" }
}

fn shifts_in(town: City, planned: Plan, changed: Cell) -> List<Shift> {
  claim are_shifts(town.habitat.shell, planned.habitat.shell, changed, result)

  (before, after) = (town.habitat.shell, planned.habitat.shell)
  var shifts = List<Shift>()
  for cell in 0..cell_count {
    if cell == changed or before.level(cell) == after.level(cell) { continue }
    shifts.push(Shift { cell, level: after.level(cell) })
  }

  shifts
}

fn shift_sentence(town: City, shifts: [Shift], first: Shift) -> Text {
  chambers = shifts.size.with_noun("other chamber", "other chambers")
  is_bearable = town.habitat.residents.any(one => one.tolerates(first.level))
  warning = if is_bearable { "" } else { ", which nobody can bear yet" }
  "{chambers} would go from level {town.habitat.shell.level(first.cell)} to {first.level}{warning}."
}

fn shortages_in(town: City, planned: Plan) -> List<Shortage> {
  claim are_shortages(town.habitat, planned.habitat.shell, result)
  claim if result.is_empty() { keeps_fed(town.habitat, planned.habitat.shell) }

  var shortages = List<Shortage>()
  for level in top_level..=sea_level {
    now = town.generation(level)
    left = food.harvest(planned.habitat.shell, level).food
    if left < now.food and left < now.size() {
      shortages.push(Shortage { level, food: left, mouths: now.size() })
    }
  }

  shortages
}

// Says why a new hearth would be cold, if it would.
fn coldness(after: Shell, cell: Cell) -> Text {
  needs = hearth.lacks(after, cell)
  if needs.is_empty() { "" } else { " To be lit, it would need {words.list_of(needs)}." }
}

fn lightings_in(before: Shell, after: Shell) -> List<Lighting> {
  claim are_lightings(before, after, result)

  (lit_before, lit_after) = (hearth.lit_levels(before), hearth.lit_levels(after))
  var lightings = List<Lighting>()
  for level in top_level..=sea_level {
    is_lit = lit_after.has(level)
    if is_lit != lit_before.has(level) { lightings.push(Lighting { level, is_lit }) }
  }

  lightings
}

fn lighting_sentence(lighting: Lighting) -> Text {
  "Level {lighting.level} would have {if lighting.is_lit { "a" } else { "no" }} lit hearth."
}

table wrong_tile_sentence(tool: Tool, tile: Tile) -> Str {
  :melt     | :sea     => "The open sea has no ice to melt."
  :refreeze | :sea     => "The open sea can’t be frozen."
  _         | :sea     => "Nothing can be fitted in the open sea. Build in the ice, or in a chamber."
  :refreeze | :stone   => "Stone is solid already, so there’s nothing to refreeze."
  _         | :stone   => "Stone can’t be melted or built in. Go around it."
  :refreeze | :salt    => "Salt is solid already, so there’s nothing to refreeze."
  _         | :salt    => "Salt can’t be melted or built in. Build beside it."
  _         | :ice     => "This ice is solid already, so there’s nothing to refreeze."
  _         | :hollow  => "This chamber is melted already."
  :door     | :door    => "There’s a door here already. To clear it, melt it or refreeze it."
  _         | :door    => "A door is in the way. Melt it or refreeze it first."
  :nursery  | :nursery => "There’s a nursery here already. To clear it, refreeze it."
  _         | :nursery => "A nursery is in the way. Refreeze it first."
  :farm     | :farm    => "There’s a farm here already. To clear it, refreeze it."
  _         | :farm    => "A farm is in the way. Refreeze it first."
  :window   | :window  => "There’s a window here already. To clear it, refreeze it."
  _         | :window  => "A window is in the way. Refreeze it first."
  :hearth   | :hearth  => "There’s a hearth here already. To clear it, refreeze it."
  _         | :hearth  => "A hearth is in the way. Refreeze it first."
}

table fault_sentence(fault: Fault) -> Str {
  :sea_would_burst  => "The sea would burst into a higher layer. Put a pressure door between them."
  :would_cave_in(_) => "A neighborhood that spans three layers would cave in. Use a pressure door."
  :window_too_deep  => "A window has to be in the very top row."
}

fn endangering(town: City, cell: Cell, danger: Danger) -> Preview {
  (who, sentence) = harm_in(town, danger)
  Preview { cell, verdict: :refused, sentence, at_risk: who }
}

// Who would be harmed, and a sentence that says how.
fn harm_in(town: City, danger: Danger) -> (Size, Text) {
  match danger {
    :frozen_in(who) => (who, "{words.mention(town, who)} would be frozen in.")
    :nest_lost(who) => (who, "{words.mention(town, who)} needs this nursery.")
    :wrong_pressure(who, level) => (who, pressure_sentence(town, who, level))
  }
}

fn pressure_sentence(town: City, who: Size, level: Level) -> Text {
  range = words.range_of(town.habitat.residents[who])
  "This would put {words.mention(town, who)} at level {level}, and they can only bear {range}."
}
