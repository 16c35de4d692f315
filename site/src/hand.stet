// The tool that the player holds, and the cell that they're pointing it at.
import ./draw/marks { Burst }
import ./game
import ./messages { Message }
import ./preview { Preview }
import ./rules/building { Tool }
import ./rules/grid { Cell }
import ./rules/habitat { Danger }
import ./rules/last_cut { Refusal }
import ./rules/shell { Fault }
import ./sound
import ./stage

// With none, the player is only looking.
pub var tool: Tool? = :melt
pub var cursor: Cell? = none
pub var bursts: List<Burst> = []

// The last refusal. It stays up for a while, even if whoever it was about swims away.
var refusal: (Preview, Message)? = none

// For a while, the line says this in place of a preview.
pub var notice: Message? = none

// A finger can't hover, so its first tap only puts the cursor down. Then a second tap uses the
// tool.
var is_tapped = false

live under_cursor = @cursor.map(cell => if @is_tapped {
  preview.of_attempt(game.town, @tool, cell)
} else {
  preview.of(game.town, @tool, cell)
})

// The tools are put away during the ending.
pub live shown: Preview? =
  if game.is_ending { none } else { @refusal.map(it => it.0) else @under_cursor }

pub live said: Message? = @refusal.map(it => it.1) else @under_cursor.map(it => if @is_tapped {
  messages.of_first_tap(game.town, it)
} else {
  messages.of_preview(game.town, it)
})

pub live sites: List<Cell> = if not game.is_ending and @tool is some(held) {
  building.sites_for(game.town, held)
} else {
  []
}

pub fn choose(chosen: Tool?) {
  @tool = chosen
  clear_line()
  forget_tap()
}

pub fn point_at(cell: Cell?) {
  forget_tap()
  if cell == @cursor { return }
  @cursor = cell
  @refusal = none
  if cell is not none { @notice = none }
}

// For a click or a tap that only asks what's there.
pub fn look_at(cell: Cell) {
  if game.is_ending { return }
  point_at(cell)
  clear_line()
}

fn clear_line() {
  @refusal = none
  @notice = none
}

// Makes the next tap a first one.
pub fn forget_tap() { @is_tapped = false }

pub fn tap_on(cell: Cell) {
  if game.is_ending { return }
  if is_second_tap(cell) { return use_on(cell) }
  @cursor = cell
  clear_line()
  @is_tapped = true
}

fn is_second_tap(cell: Cell) -> Bool { @is_tapped and @cursor == cell }

fn outlines_another(cell: Cell) -> Bool { @shown is some(outlined) and outlined.cell != cell }

// If the player is being shown some other cell, this only brings the preview here.
pub fn use_on(cell: Cell) {
  if game.is_ending { return }
  if outlines_another(cell) { return point_at(cell) }
  point_at(cell)
  clear_line()
  held = @tool else return
  warmth_before = game.town.warmth
  game.build(held, cell) catch _ {
    @bursts.push(Burst { cell, is_refusal: true })
    sound.refused()

    // A cut that only lacks warmth isn't held, so that its figures keep up with the city.
    reason = preview.of_attempt(game.town, held, cell)
    if reason.verdict != :costly { hold_refusal(reason) }
    return
  }

  @bursts.push(Burst { cell, is_refusal: false, caption: signed(game.town.warmth - warmth_before) })
}

pub fn take_back() {
  if game.is_ending { return }
  clear_line()

  // The notice hides the preview that a first tap was showing.
  forget_tap()
  cut = game.take_back() catch failure {
    sound.refused()
    return hold_notice(match failure {
      Refusal(reason) => messages.not_taken_back(reason)
      Danger(danger) => messages.unsafe_to_take_back(game.town, danger)
      Fault(_) => panic("the ice held before the last cut, and has had no other since")
    })
  }

  @bursts.push(Burst { cell: cut.cell, is_refusal: false, caption: signed(cut.paid) })
  hold_notice(messages.taken_back(cut))
  stage.bring_into_view(cut.cell)
}

fn signed(change: Int) -> Text {
  if change > 0 { "+{change}" } else if change < 0 { "−{-change}" } else { "" }
}

action hold_refusal(reason: Preview) {
  restart if running

  @refusal = (reason, messages.of_preview(game.town, reason))
  await sleep(2.5s)
  @refusal = none
}

action hold_notice(news: Message) {
  restart if running

  @notice = news
  await sleep(4s)
  @notice = none
}

task fade_bursts {
  run while not @bursts.is_empty()

  var last_frame = await Window.next_frame()
  loop {
    now = await Window.next_frame()
    for edit burst in @bursts { burst.seconds += (now - last_frame) / 1000.0 }
    last_frame = now
    @bursts.retain(burst => burst.seconds < marks.burst_seconds)
  }
}
