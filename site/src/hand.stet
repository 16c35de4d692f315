// What the player can do, by any means: choose a tool, point it, use it, and take a cut back.
import ./cursor { Holder }
import ./draw/marks { Burst }
import ./game
import ./line
import ./messages
import ./preview
import ./rules/building { Tool }
import ./rules/grid { Cell }
import ./rules/habitat { Danger }
import ./rules/last_cut { Refusal }
import ./rules/shell { Fault }
import ./sound
import ./viewport

// How long the line keeps a refusal, and what came of Take back.
const refusal_time = 2.5s
const take_back_time = 4s

pub var bursts: List<Burst> = []

pub live sites: List<Cell> = if not game.is_ending and cursor.tool is some(held) {
  building.sites_for(game.town, held)
} else {
  []
}

pub fn choose(tool: Tool?) {
  cursor.carry(tool)
  line.clear()
}

// This is the only way that the cursor moves.
pub fn point_at(cell: Cell?, by: Holder) {
  if cell != cursor.cell { line.make_way_for(cell) }
  cursor.put(cell, by)
}

// Pressing a cell gives it the line, even if the cursor was on it already.
pub fn select(cell: Cell, by: Holder) {
  if game.is_ending { return }
  point_at(cell, by)
  line.clear()
}

pub fn tap_on(cell: Cell) {
  if cursor.is_second_tap(cell) { use_on(cell, :finger) } else { select(cell, :finger) }
}

// If the player is being shown some other cell, this only brings the preview here.
pub fn use_on(cell: Cell, by: Holder) {
  if game.is_ending { return }
  if line.outlines_another(cell) { return point_at(cell, by) }
  select(cell, by)
  cursor.forget_tap()
  held = cursor.tool else return
  warmth_before = game.town.warmth
  game.build(held, cell) catch _ { return refuse(held, cell) }
  @bursts.push(Burst { cell, is_refusal: false, caption: signed(game.town.warmth - warmth_before) })
}

fn refuse(tool: Tool, cell: Cell) {
  @bursts.push(Burst { cell, is_refusal: true })
  sound.refused()

  // A cut that only lacks warmth isn't held, so that its figures keep up with the city.
  attempt = preview.of_attempt(game.town, tool, cell)
  if attempt.verdict == :costly { return }
  line.hold(messages.of_preview(game.town, attempt), refusal_time, refused: attempt)
}

pub fn take_back() {
  if game.is_ending { return }

  // What comes of this hides the preview that a first tap was showing.
  cursor.forget_tap()
  cut = game.take_back() catch failure {
    sound.refused()
    reason = match failure {
      Refusal(refusal) => messages.not_taken_back(refusal)
      Danger(danger) => messages.unsafe_to_take_back(game.town, danger)
      Fault(_) => panic("the ice held before the last cut, and has had no other since")
    }

    return line.hold(reason, take_back_time)
  }

  @bursts.push(Burst { cell: cut.cell, is_refusal: false, caption: signed(cut.paid) })
  line.hold(messages.taken_back(cut), take_back_time)
  bring_into_view(cut.cell)
}

// The cursor is put away if the view moves, since following the mouse would clear the line.
fn bring_into_view(cell: Cell) {
  viewport.stop()
  if viewport.is_in_view(cell) { return }
  point_at(none, :keys)
  viewport.visit_cell(cell)
}

fn signed(change: Int) -> Text {
  if change > 0 { "+{change}" } else if change < 0 { "−{-change}" } else { "" }
}

task fade_bursts {
  run while not @bursts.is_empty()

  var last_frame = await Window.next_frame()
  loop {
    now = await Window.next_frame()
    for edit burst in @bursts { burst.seconds += (now - last_frame) / 1000.0 }
    last_frame = now
    @bursts.retain(burst => burst.seconds < marks.burst_seconds)
  }
}
