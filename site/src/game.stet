// The game that's being played, and the clock that moves it on.
import ./draw/people { Stride }
import ./rules/building { Tool }
import ./rules/city { City }
import ./rules/grid { Cell }
import ./rules/life

// Everyone's first city has the same ice, which is known to make a good start.
const first_seed = 2
const seconds_per_beat = 0.5

pub var town = City(first_seed)
pub var stride = Stride {}

pub fn build(tool: Tool, cell: Cell) { building.build(edit @town, tool, cell) }

task keep_time {
  var last_frame = await Window.next_frame()
  loop {
    now = await Window.next_frame()

    // A hidden tab gets no frames, and the city waits for the player to come back.
    @stride.progress += min(now - last_frame, 500.0) / 1000.0 / seconds_per_beat
    last_frame = now
    while @stride.progress >= 1.0 { beat() }
  }
}

fn beat() {
  from = @town.habitat.residents.map(one => one.at)
  @stride = Stride { from, progress: @stride.progress - 1.0 }
  life.advance(edit @town)
}
