// The canvas, and the gestures that move around it.
import browser
import page
import extra/gestures
import ./camera { Camera, Point }
import ./draw/people
import ./draw/scene
import ./game
import ./hand
import ./rules/goal
import ./rules/grid { Cell, Level }
import ./rules/hearth

const reveal_ms = 5000.0
const glide_time = 0.6s

// Going to a point keeps the player's zoom, and the others set their own.
type Destination = point(Point) | sky(over: Cell) | founders

var starlight = 0.0
var shot = Camera(1.0, 1.0)
var pointers = gestures.Pointers.new()

// Where the mouse is in the window, for as long as the cursor is following it.
var mouse: Point? = none

live glowing = hearth.lit_chambers(game.town.habitat.shell)

pub fn visit_layer(layer: Level, time: Duration = glide_time) {
  middle = (F64(grid.first_row_of(layer)) + 1.5) * camera.cell_size
  glide_to(:point(Point { ..@shot.center, y: middle }), time)
}

pub fn visit_sky(over: Cell) { glide_to(:sky(over), 3s) }

pub fn visit_founders() { glide_to(:founders, glide_time) }

// The sky comes out slowly once somebody has seen it.
task reveal_sky {
  restart on game.town.habitat.stargazer

  @starlight = 0.0
  if game.town.habitat.stargazer is none { return }
  start = await Window.next_frame()
  while @starlight < 1.0 {
    now = await Window.next_frame()
    @starlight = min((now - start) / reveal_ms, 1.0)
  }
}

// Look finds people where they're drawn, which may be off the grid. The other tools keep to it.
fn cell_pointed_at(x: F64, y: F64) -> Cell? {
  if hand.tool is not none { return @shot.cell_under(x, y) }
  people.cell_around(game.town.habitat.shell, @shot.world_at(x, y))
}

// The ice can move under a resting mouse, and so can the canvas.
task follow_mouse {
  restart on @shot, hand.tool

  place = @mouse else return
  box = page.rect("#ice") else return
  hand.point_at(cell_pointed_at(place.x - box.x, place.y - box.y))
}

fn hover(event: PointerEvent) {
  @mouse = Point { x: event.client_x, y: event.client_y }
  hand.point_at(cell_pointed_at(event.x, event.y))
}

// The cursor stays here, or stays away, until the mouse is next used.
fn place_cursor(cell: Cell?) {
  @mouse = none
  hand.point_at(cell)
}

fn is_in_view(cell: Cell) -> Bool { @shot.sees(camera.center_of(cell)) }

// The cursor is put away if the view moves, since following the mouse would clear the line.
pub fn bring_into_view(cell: Cell) {
  glide_to.stop()
  if is_in_view(cell) { return }
  place_cursor(none)
  glide_to(:point(camera.center_of(cell)), glide_time)
}

// Moves the cursor by a cell. If it's not on the screen, it starts again from the middle.
pub fn step(across: Int, down: Int) {
  glide_to.stop()
  next = if hand.cursor is some(cell) and is_in_view(cell) {
    grid.cell_at(grid.column_of(cell) + across, grid.row_of(cell) + down) else cell
  } else {
    camera.nearest_cell(@shot.center)
  }

  place_cursor(next)
  @shot = @shot.showing(camera.center_of(next))
  Window.focus("ice")
}

// A cursor that's out of view comes back first, so that the player sees what they'd cut.
fn use_at_cursor() {
  if hand.cursor is some(cell) and is_in_view(cell) { hand.use_on(cell) } else { step(0, 0) }
}

pub fn zoom(factor: F64) {
  follow(gestures.Motion { x: @shot.width / 2.0, y: @shot.height / 2.0, scale: factor })
}

action glide_to(destination: Destination, time: Duration) {
  restart if running

  start = await Window.next_frame()
  var done = 0.0
  while done < 1.0 {
    part = min((await Window.next_frame() - start) / F64(time.ms()), 1.0)
    eased = part * part * (3.0 - 2.0 * part)

    // The canvas may change its size on the way, so the end is worked out again for each frame.
    end = match destination {
      :point(center) => @shot.looking_at(center)
      :sky(over) => @shot.on_sky(over)
      :founders => @shot.on_founders()
    }

    @shot = @shot.toward(end, (eased - done) / (1.0 - done))
    done = eased
  }

  // The ending keeps its view if the phone is turned, until the player moves it.
  :sky(over) = destination else return
  while game.is_ending {
    @shot = @shot.on_sky(over)
    _ = await Window.next_frame()
  }
}

fn follow(motion: gestures.Motion) {
  glide_to.stop()
  @shot = @shot.following(motion)
}

fn animate(canvas: HTMLCanvasElement) {
  pen = canvas.get_context("2d") else return
  highest = goal.highest_resident(game.town.habitat)
  @shot = Camera(F64(canvas.client_width), F64(canvas.client_height))
  @shot = @shot.looking_at(Point { ..@shot.center, y: camera.center_of(highest).y })

  // This stops the swaying and the twinkling, though people still swim.
  is_still = Window.matches_media("(prefers-reduced-motion: reduce)")
  loop {
    now = await Window.next_frame()
    sharpness = fit(canvas)
    frame = scene.Frame {
      shot: @shot,
      sharpness,
      time: if is_still { 0.0 } else { now / 1000.0 },
      stride: game.stride,
      starlight: @starlight,
      shows_lineage: game.is_ending,
      glowing: @glowing,
      sites: hand.sites,
      shown: hand.shown,
      bursts: hand.bursts,
    }

    scene.paint(pen, game.town, frame)
  }
}

// Matches the canvas and the camera to the room that they have, and returns the canvas's sharpness.
fn fit(canvas: HTMLCanvasElement) -> F64 {
  (width, height) = (F64(canvas.client_width), F64(canvas.client_height))
  if width != @shot.width or height != @shot.height {
    @shot = Camera(width, height).looking_at(@shot.center)
  }

  sharpness = min(window.device_pixel_ratio, 2.0)
  (across, down) = ((width * sharpness).to_int_clamped(), (height * sharpness).to_int_clamped())
  if canvas.width != across { canvas.width = across }
  if canvas.height != down { canvas.height = down }
  sharpness
}

// A pen counts too, since it may not hover. Any other pointer is taken to, as a mouse does.
fn is_finger(event: PointerEvent) -> Bool { event.touch or event.pen }

fn press(event: PointerEvent) {
  if event.button == 0 { @pointers.press(event) }

  // Two fingers are a pinch, even if they never move.
  if @pointers.count() > 1 { hand.forget_tap() }
}

fn move(event: PointerEvent) {
  if @pointers.move(event) is some(motion) {
    follow(motion)
    place_cursor(none)
  } else if not is_finger(event) and @pointers.count() == 0 {
    // A slip during a click mustn't bring the outline to a cell that the click then cuts.
    hover(event)
  }
}

// A press counts only if it ends as a tap or a click, and not as a drag or a pinch.
fn lift(event: PointerEvent) {
  if not @pointers.lift(event) { return }
  if @shot.cell_under(event.x, event.y) is some(cell) {
    if is_finger(event) { hand.tap_on(cell) } else { hand.use_on(cell) }
  } else if cell_pointed_at(event.x, event.y) is some(cell) {
    hand.look_at(cell)
  }

  if is_finger(event) { @mouse = none } else { hover(event) }
}

fn scroll(event: PointerEvent) {
  follow(gestures.wheel(event))
  hover(event)
}

pub view Stage() {
  <canvas
    id="ice"
    role="application"
    tabindex="0"
    aria-label="The ice"
    on.mount={await animate(element)}
    on.keydown.enter={use_at_cursor()}
    on.pointerdown={press(event)}
    on.pointermove={move(event)}
    on.pointerup={lift(event)}
    on.pointerleave={if not is_finger(event) { place_cursor(none) }}
    on.pointercancel={@pointers.cancel(event)}
    on.wheel.prevent={scroll(event)}
  ></canvas>
}
