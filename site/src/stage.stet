// The canvas, and the gestures that are made on it.
import browser
import page
import extra/gestures
import ./camera { Point }
import ./cursor { Holder }
import ./draw/people
import ./game
import ./hand
import ./painter
import ./rules/grid { Cell }
import ./viewport

var pointers = gestures.Pointers.new()

// Look finds people where they're drawn, which may be off the grid. The other tools keep to it.
fn cell_pointed_at(x: F64, y: F64) -> Cell? {
  if cursor.tool is not none { return viewport.shot.cell_under(x, y) }
  people.cell_around(game.town.habitat.shell, viewport.shot.world_at(x, y))
}

// The ice can move under a resting mouse, and so can the canvas.
task follow_mouse {
  restart on viewport.shot, cursor.tool

  :mouse(place) = cursor.holder else return
  box = page.rect("#ice") else return
  hand.point_at(cell_pointed_at(place.x - box.x, place.y - box.y), :mouse(place))
}

fn mouse_of(event: PointerEvent) -> Holder {
  :mouse(Point { x: event.client_x, y: event.client_y })
}

fn hover(event: PointerEvent) {
  hand.point_at(cell_pointed_at(event.x, event.y), mouse_of(event))
}

// Moves the cursor by a cell. If it's not on the screen, it starts again from the middle.
pub fn step(across: Int, down: Int) {
  next = if cursor.cell is some(cell) and viewport.is_in_view(cell) {
    grid.cell_at(grid.column_of(cell) + across, grid.row_of(cell) + down) else cell
  } else {
    camera.nearest_cell(viewport.shot.center)
  }

  hand.point_at(next, :keys)
  viewport.make_room_for(next)
  Window.focus("ice")
}

// A cursor that's out of view comes back first, so that the player sees what they'd cut.
fn use_at_cursor() {
  if cursor.cell is some(cell) and viewport.is_in_view(cell) {
    hand.use_on(cell, cursor.holder)
  } else {
    step(0, 0)
  }
}

// A pen counts too, since it may not hover. Any other pointer is taken to, as a mouse does.
fn is_finger(event: PointerEvent) -> Bool { event.touch or event.pen }

fn press(event: PointerEvent) {
  if event.button == 0 { @pointers.press(event) }

  // Two fingers are a pinch, even if they never move.
  if @pointers.count() > 1 { cursor.forget_tap() }
}

fn move(event: PointerEvent) {
  if @pointers.move(event) is some(motion) {
    viewport.follow(motion)
    hand.point_at(none, :keys)
  } else if not is_finger(event) and @pointers.count() == 0 {
    // A slip during a click mustn't bring the outline to a cell that the click then cuts.
    hover(event)
  }
}

// A press counts only if it ends as a tap or a click, and not as a drag or a pinch.
fn lift(event: PointerEvent) {
  if not @pointers.lift(event) { return }
  if is_finger(event) { end_tap(event) } else { end_click(event) }
}

fn end_tap(event: PointerEvent) {
  cursor.forget_mouse()
  if viewport.shot.cell_under(event.x, event.y) is some(cell) {
    hand.tap_on(cell)
  } else if cell_pointed_at(event.x, event.y) is some(cell) {
    hand.select(cell, :finger)
  }
}

fn end_click(event: PointerEvent) {
  if viewport.shot.cell_under(event.x, event.y) is some(cell) {
    hand.use_on(cell, mouse_of(event))
  } else if cell_pointed_at(event.x, event.y) is some(cell) {
    hand.select(cell, mouse_of(event))
  }

  hover(event)
}

fn scroll(event: PointerEvent) {
  viewport.follow(gestures.wheel(event))
  hover(event)
}

pub view Stage() {
  <canvas
    id="ice"
    role="application"
    tabindex="0"
    aria-label="The ice"
    on.mount={await painter.animate(element)}
    on.keydown.enter={use_at_cursor()}
    on.pointerdown={press(event)}
    on.pointermove={move(event)}
    on.pointerup={lift(event)}
    on.pointerleave={if not is_finger(event) { hand.point_at(none, :keys) }}
    on.pointercancel={@pointers.cancel(event)}
    on.wheel.prevent={scroll(event)}
  ></canvas>
}
