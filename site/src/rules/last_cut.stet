// Taking back the last cut. It's one more change to the city as it stands, and not a step back in
// time, so it can be refused for someone's sake as any other change can.
import ./building { Obstacle, Tool }
import ./city { City }
import ./grid { Cell }
import ./habitat { Danger }
import ./shell { Fault, Tile }

// Only this file can make one, so each is of a cut that was really paid for.
pub type Cut { pub readonly cell: Cell, pub readonly was: Tile, pub readonly paid: Size }

pub type LastCut = nothing | found_relic | made(Cut)

pub type Refusal = no_cut | found_relic

// Uses a tool, and keeps what it would take to undo that.
pub fn build(edit town: City, edit last: LastCut, tool: Tool, cell: Cell)
    fails Obstacle | Fault | Danger {
  (was, warmth, has_relic) = (town.habitat.shell.tile(cell), town.warmth, town.relics.has(cell))
  building.build(edit town, tool, cell)
  last = if has_relic { :found_relic } else { :made(Cut { cell, was, paid: warmth - town.warmth }) }
}

// Returns the cut that was taken back. The ice held before the cut, so a Fault can only come of
// giving this a city that has had another since.
pub fn take_back(edit town: City, edit last: LastCut) -> Cut fails Refusal | Fault | Danger {
  cut = match last {
    :nothing => fail Refusal.no_cut
    :found_relic => fail Refusal.found_relic
    :made(made) => copy made
  }

  town.habitat = town.habitat.with_tile(cut.cell, cut.was)
  town.warmth += cut.paid
  last = :nothing
  cut
}
