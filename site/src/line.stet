// What the line over the tools says, and the preview that's outlined on the ice. Both follow the
// cursor, unless a message is being held.
import ./cursor
import ./game
import ./messages { Message }
import ./preview { Preview }
import ./rules/grid { Cell }

// A message that stays for a while. If it's of a refused cut, that cut stays outlined with it, even
// if whoever it was about swims away.
data Held { message: Message, refused: Preview? }

var held: Held? = none

live under_cursor = cursor.cell.map(cell => if cursor.is_tapped {
  preview.of_attempt(game.town, cursor.tool, cell)
} else {
  preview.of(game.town, cursor.tool, cell)
})

// With none, the line says what the tool is for.
pub live message: Message? = @held?.message else @under_cursor.map(shown => if cursor.is_tapped {
  messages.of_first_tap(game.town, shown)
} else {
  messages.of_preview(game.town, shown)
})

// The tools are put away during the ending.
pub live outlined: Preview? = if game.is_ending { none } else { @held?.refused else @under_cursor }

pub fn outlines_another(cell: Cell) -> Bool { @outlined is some(shown) and shown.cell != cell }

pub action hold(said: Message, time: Duration, refused: Preview? = none) {
  restart if running

  @held = Held { message: said, refused }
  await sleep(time)
  clear()
}

pub fn clear() { @held = none }

// The cursor is moving. Another cell takes the line over, but leaving the ice only ends a message
// about a cell, so that the mouse can go to the tools while any other is read.
pub fn make_way_for(next: Cell?) {
  if next is not none or @held?.refused is not none { clear() }
}
