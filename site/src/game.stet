// The game that's being played, and the clock that moves it on.
import ./draw/people { Stride }
import ./rules/building { Tool }
import ./rules/city { City }
import ./rules/grid { Cell }
import ./rules/life

// Everyone's first city has the same ice, which is known to make a good start.
const first_seed = 2
const seconds_per_beat = 0.5

pub table Pace | rate: F64 {
  paused       | 0.0
  steady       | 1.0
  fast         | 3.0
}

// Time stands still while one of these is over the city.
pub type Overlay = help

pub var town = City(first_seed)
pub var stride = Stride {}
pub var pace = Pace.steady
pub var overlay: Overlay? = none

// Goes to this pace, or back to the usual one if it's there already.
pub fn toggle(wanted: Pace) {
  @pace = if @pace == wanted { :steady } else { wanted }
}

pub fn cover(shown: Overlay?) { @overlay = shown }

pub fn build(tool: Tool, cell: Cell) { building.build(edit @town, tool, cell) }

task keep_time {
  run while @pace != :paused and @overlay is none

  var last_frame = await Window.next_frame()
  loop {
    now = await Window.next_frame()

    // A hidden tab gets no frames, and the city waits for the player to come back.
    @stride.progress += min(now - last_frame, 500.0) / 1000.0 * @pace.rate / seconds_per_beat
    last_frame = now
    while @stride.progress >= 1.0 { beat() }
  }
}

fn beat() {
  from = @town.habitat.residents.map(one => one.at)
  @stride = Stride { from, progress: @stride.progress - 1.0 }
  life.advance(edit @town)
}
