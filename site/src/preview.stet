// What would come of using a tool on a cell. These are the facts, and messages.stet words them.
import ./rules/building { Obstacle, Plan, Tool }
import ./rules/city { City }
import ./rules/food
import ./rules/grid { Cell, Level, cell_count, sea_level, top_level }
import ./rules/habitat { Danger, Habitat }
import ./rules/hearth { Need }
import ./rules/shell { Fault, Shell }

pub type Verdict = neutral | allowed | costly | refused

pub data Shift { cell: Cell, level: Level }

// The food that a level would be left with, and how many hatched or were laid there.
pub data Shortage { level: Level, food: Int, mouths: Int }

// A level that would have a lit hearth where it has none, or none where it has one.
pub data Lighting { level: Level, is_lit: Bool }

// What the player would get for the price.
pub data Offer {
  tool: Tool,
  level: Level,       // The cell's, after the cut.
  reward: Size,       // From a relic.
  needs: List<Need>,  // All that would keep a new hearth cold.
}

// The reason for a verdict.
pub type Finding =
  | only_looking
  | only_pointing  // At a cell that the tool doesn't work on.
  | wrong_tile(Tool)
  | out_of_reach
  | fault(Fault)
  | danger(Danger)
  | offer(Offer)

pub data Preview {
  cell: Cell,
  verdict: Verdict,
  finding: Finding,
  cost: Size? = none,
  shifts: List<Shift> = [],  // The other chambers whose pressure would change.
  shortages: List<Shortage> = [],
  lightings: List<Lighting> = [],
}

// The resident for whose sake it's refused.
pub fn Preview.at_risk(self) -> Size? {
  :danger(danger) = @finding else return none
  danger.who()
}

pub fn Preview.warns(self) -> Bool {
  not @shortages.is_empty() or @lightings.any(lighting => not lighting.is_lit)
}

// These are all the other places whose pressure would change, and what it would change to.
pub spec fn are_shifts(before: Shell, after: Shell, changed: Cell, shifts: [Shift]) -> Bool {
  every shift: Shift {
    shifts.has(shift)
      == (shift.cell != changed
        and shift.level == after.level(shift.cell)
        and shift.level != before.level(shift.cell))
  }
}

// These are all the levels whose food would fall, and be too little for their people.
pub spec fn are_shortages(before: Habitat, after: Shell, shortages: [Shortage]) -> Bool {
  every shortage: Shortage {
    shortages.has(shortage)
      == (shortage.food == food.mouths_fed(after, shortage.level)
        and shortage.mouths == before.headcount(shortage.level)
        and shortage.food < food.mouths_fed(before.shell, shortage.level)
        and shortage.food < shortage.mouths)
  }
}

// Everyone who had food would still have it.
pub spec fn keeps_fed(before: Habitat, after: Shell) -> Bool {
  every level: Level {
    min(before.headcount(level), food.mouths_fed(before.shell, level))
      <= food.mouths_fed(after, level)
  }
}

// These are all the levels that would gain their first lit hearth, or lose their last.
pub spec fn are_lightings(before: Shell, after: Shell, lightings: [Lighting]) -> Bool {
  opaque

  every lighting: Lighting {
    lightings.has(lighting)
      == (lighting.is_lit == hearth.has_lit_hearth(after, lighting.level)
        and lighting.is_lit != hearth.has_lit_hearth(before, lighting.level))
  }
}

// With no tool, the player is only looking.
pub fn of(town: City, tool: Tool?, cell: Cell) -> Preview {
  claim result.cell == cell

  // A cut is shown as allowed exactly when it would be built, and with the price that it would
  // have.
  claim (result.verdict == :allowed)
    == (tool is some(held) and building.can_build(town, held, cell))
  claim if tool is some(held) and building.is_allowed(town.habitat, held, cell) {
    result.verdict is :allowed | :costly
      and result.cost == building.cost_of(town.habitat, held, cell)
      and are_shifts(
        town.habitat.shell,
        town.habitat.shell.after(cell, held.makes),
        cell,
        result.shifts,
      )
  } else {
    result.cost is none and result.shifts.is_empty()
  }

  claim if tool is some(held) and building.is_allowed(town.habitat, held, cell) {
    are_shortages(town.habitat, town.habitat.shell.after(cell, held.makes), result.shortages)
  } else {
    result.shortages.is_empty()
  }

  claim if tool is some(held) and building.is_allowed(town.habitat, held, cell) {
    are_lightings(town.habitat.shell, town.habitat.shell.after(cell, held.makes), result.lightings)
  } else {
    result.lightings.is_empty()
  }

  // The harm: a cut with no warning takes the food from nobody who had it.
  claim if tool is some(held) and result.verdict == :allowed and result.shortages.is_empty() {
    keeps_fed(town.habitat, town.habitat.shell.after(cell, held.makes))
  }

  // Where the tool works on what's in the cell, anything but a want of warmth is shown as a
  // refusal.
  claim if tool is some(held) and building.works_on(held, town.habitat.shell.tile(cell)) {
    (result.verdict == :refused) == not building.is_allowed(town.habitat, held, cell)
  }

  // Whoever is pointed out would really be harmed.
  claim if result.at_risk() is some(who) and tool is some(held) {
    who < town.habitat.residents.size
      and not habitat.is_safe_in(
        town.habitat.shell.after(cell, held.makes),
        town.habitat.residents[who],
      )
  }

  held = tool else return Preview { cell, verdict: :neutral, finding: :only_looking }
  planned = building.plan(town, held, cell) catch refusal {
    return match refusal {
      Obstacle(:out_of_reach) => refused(cell, :out_of_reach)
      Obstacle(_) => Preview { cell, verdict: :neutral, finding: :only_pointing }
      Fault(fault) => refused(cell, :fault(fault))
      Danger(danger) => refused(cell, :danger(danger))
    }
  }

  after = planned.habitat.shell
  needs: List<Need> = if held == :hearth { hearth.lacks(after, cell) } else { [] }
  Preview {
    cell,
    verdict: if planned.cost > town.warmth { :costly } else { :allowed },
    finding: :offer(Offer { tool: held, level: after.level(cell), reward: planned.reward, needs }),
    cost: planned.cost,
    shifts: shifts_in(town, planned, cell),
    shortages: shortages_in(town, planned),
    lightings: lightings_in(town.habitat.shell, after),
  }
}

// For a tool that's tried on a cell. Pointing at a cell that the tool doesn't work on is neutral,
// but trying it there is refused.
pub fn of_attempt(town: City, tool: Tool?, cell: Cell) -> Preview {
  claim if tool is some(held) {
    (result.verdict == :refused) == not building.is_allowed(town.habitat, held, cell)
  }

  claim if result.verdict != :refused { result == of(town, tool, cell) }

  if tool is some(held) and not building.works_on(held, town.habitat.shell.tile(cell)) {
    return refused(cell, :wrong_tile(held))
  }

  of(town, tool, cell)
}

fn refused(cell: Cell, finding: Finding) -> Preview { Preview { cell, verdict: :refused, finding } }

fn shifts_in(town: City, planned: Plan, changed: Cell) -> List<Shift> {
  claim are_shifts(town.habitat.shell, planned.habitat.shell, changed, result)

  (before, after) = (town.habitat.shell, planned.habitat.shell)
  var shifts = List<Shift>()
  for cell in 0..cell_count {
    if cell == changed or before.level(cell) == after.level(cell) { continue }
    shifts.push(Shift { cell, level: after.level(cell) })
  }

  shifts
}

fn shortages_in(town: City, planned: Plan) -> List<Shortage> {
  claim are_shortages(town.habitat, planned.habitat.shell, result)
  claim if result.is_empty() { keeps_fed(town.habitat, planned.habitat.shell) }

  var shortages = List<Shortage>()
  for level in top_level..=sea_level {
    now = town.generation(level)
    left = food.harvest(planned.habitat.shell, level).food
    if left < now.food and left < now.size() {
      shortages.push(Shortage { level, food: left, mouths: now.size() })
    }
  }

  shortages
}

fn lightings_in(before: Shell, after: Shell) -> List<Lighting> {
  claim are_lightings(before, after, result)

  (lit_before, lit_after) = (hearth.lit_levels(before), hearth.lit_levels(after))
  var lightings = List<Lighting>()
  for level in top_level..=sea_level {
    is_lit = lit_after.has(level)
    if is_lit != lit_before.has(level) { lightings.push(Lighting { level, is_lit }) }
  }

  lightings
}
