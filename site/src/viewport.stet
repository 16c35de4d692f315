// Where the canvas is looking, and the glides that take it somewhere else.
import browser
import extra/gestures { Motion }
import ./camera { Camera, Point }
import ./rules/grid { Cell, Level }

const glide_time = 0.6s

// Going to a point keeps the player's zoom, and the others set their own.
pub type Destination = point(Point) | sky(over: Cell) | founders

pub var shot = Camera(1.0, 1.0)
pub live size = (@shot.width, @shot.height)

// Where the last glide ended, until the view is next moved by anything but a change of size.
var resting_at: Destination? = none

// The first view is level with this cell.
pub fn open(width: F64, height: F64, cell: Cell) {
  first = Camera(width, height)
  @shot = first.looking_at(Point { ..first.center, y: camera.center_of(cell).y })
}

// A new size puts the zoom back to its first.
pub fn fit(width: F64, height: F64) {
  if width != @shot.width or height != @shot.height {
    @shot = Camera(width, height).looking_at(@shot.center)
  }
}

pub fn is_in_view(cell: Cell) -> Bool { @shot.sees(camera.center_of(cell)) }

// Moves at once, and as little as it can, to have the cell well in view.
pub fn make_room_for(cell: Cell) {
  stop()
  @shot = @shot.showing(camera.center_of(cell))
}

pub fn follow(motion: Motion) {
  stop()
  @shot = @shot.following(motion)
}

pub fn zoom(factor: F64) {
  follow(Motion { x: @shot.width / 2.0, y: @shot.height / 2.0, scale: factor })
}

pub fn visit_cell(cell: Cell) { glide_to(:point(camera.center_of(cell)), glide_time) }

pub fn visit_layer(layer: Level, time: Duration = glide_time) {
  middle = (F64(grid.first_row_of(layer)) + 1.5) * camera.cell_size
  glide_to(:point(Point { ..@shot.center, y: middle }), time)
}

pub fn visit_sky(over: Cell) { glide_to(:sky(over), 3s) }

pub fn visit_founders() { glide_to(:founders, glide_time) }

// Puts the view back at once, if this is where it had come to rest.
pub fn return_to(destination: Destination) {
  if @resting_at == destination { @shot = shot_of(destination) }
}

// The player takes over from any glide.
pub fn stop() {
  glide_to.stop()
  @resting_at = none
}

fn shot_of(destination: Destination) -> Camera {
  match destination {
    :point(center) => @shot.looking_at(center)
    :sky(over) => @shot.on_sky(over)
    :founders => @shot.on_founders()
  }
}

action glide_to(destination: Destination, time: Duration) {
  restart if running

  @resting_at = none
  start = await Window.next_frame()
  var done = 0.0
  while done < 1.0 {
    part = min((await Window.next_frame() - start) / F64(time.ms()), 1.0)
    eased = part * part * (3.0 - 2.0 * part)

    // The canvas may change its size on the way, so the end is worked out again for each frame.
    @shot = @shot.toward(shot_of(destination), (eased - done) / (1.0 - done))
    done = eased
  }

  @resting_at = destination
}
