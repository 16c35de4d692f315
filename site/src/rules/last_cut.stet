// Taking back the last cut. It's one more change to the city as it stands, and not a step back in
// time, so it can be refused for someone's sake as any other change can.
import ./building { Obstacle, Tool }
import ./city { City }
import ./grid { Cell }
import ./habitat { Danger }
import ./shell { Fault, Tile }

// Only this file can make one, so each is of a cut that was really paid for.
pub type Cut { pub readonly cell: Cell, pub readonly was: Tile, pub readonly paid: Size }

pub type LastCut = nothing | found_relic | made(Cut)

pub type Refusal = no_cut | found_relic

// What the tool alone would make of the city.
spec fn as_built(town: City, tool: Tool, cell: Cell) -> City {
  var built = town
  building.build(edit built, tool, cell) catch _ {}
  built
}

// Uses a tool, and keeps what it would take to undo that.
pub fn build(edit town: City, edit last: LastCut, tool: Tool, cell: Cell)
    fails Obstacle | Fault | Danger {
  claim succeeds == building.can_build(old town, tool, cell)
  claim if fails { identical(town, old town) and last == old last }
  claim if succeeds { identical(town, as_built(old town, tool, cell)) }
  claim if succeeds {
    town.habitat.shell == (old town).habitat.shell.with_tile(cell, tool.makes)
  }

  claim if succeeds and (old town).relics.has(cell) { last == :found_relic }
  claim if succeeds and not (old town).relics.has(cell) {
    last is :made(cut)
      and cut.cell == cell
      and cut.was == (old town).habitat.shell.tile(cell)
      and cut.paid == building.cost_of((old town).habitat, tool, cell)
      and cut.paid == (old town).warmth - town.warmth
  }

  (was, warmth, has_relic) = (town.habitat.shell.tile(cell), town.warmth, town.relics.has(cell))
  building.build(edit town, tool, cell)
  last = if has_relic { :found_relic } else { :made(Cut { cell, was, paid: warmth - town.warmth }) }
}

// Returns the cut that was taken back. The clock never changes the ice, so by `Shell.changes_back`
// this brings back the very pressure that there was. A Fault can only come of giving it a city that
// has had another cut since.
pub fn take_back(edit town: City, edit last: LastCut) -> Cut fails Refusal | Fault | Danger {
  claim succeeds == (old last is :made(cut) and (old town).habitat.can_take(cut.cell, cut.was))
  claim if fails { identical(town, old town) and last == old last }

  // The reason that's given is a true one.
  claim if fails Refusal.no_cut { last == :nothing }
  claim if fails Refusal.found_relic { last == :found_relic }
  claim if fails Danger(danger) {
    last is :made(cut) and town.habitat.would_suffer(danger, cut.cell, cut.was)
  }

  // It returns what was paid, once, and changes only that, the cell and the pressure.
  claim if succeeds {
    town.habitat.shell == (old town).habitat.shell.with_tile(result.cell, result.was)
  }

  claim if succeeds { old last == :made(result) and last == :nothing }
  claim if succeeds {
    identical(town, City { ..old town, habitat: town.habitat, warmth: town.warmth })
      and town.warmth == old town.warmth + result.paid
      and every cell: Cell {
        town.habitat.shell.tile(cell)
          == (if cell == result.cell { result.was } else { (old town).habitat.shell.tile(cell) })
      }
  }

  // The harm: nobody is moved, lost or left unsafe, and the stars aren't unseen.
  claim town.habitat.residents == old town.habitat.residents
  claim town.habitat.stargazer == old town.habitat.stargazer
  claim every one in town.habitat.residents { habitat.is_safe_in(town.habitat.shell, one) }

  cut = match last {
    :nothing => fail Refusal.no_cut
    :found_relic => fail Refusal.found_relic
    :made(made) => copy made
  }

  town.habitat = town.habitat.with_tile(cut.cell, cut.was)
  town.warmth += cut.paid
  last = :nothing
  cut
}
