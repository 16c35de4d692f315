// The cursor: the tool that it carries, the cell that it's on, and who's holding it.
import ./camera { Point }
import ./rules/building { Tool }
import ./rules/grid { Cell }

pub type Holder =
  // The cursor follows the cell under this place in the window, even when the view moves.
  | mouse(place: Point)
  // A finger can't hover, so it holds the cursor from a first tap until a second uses the tool.
  | finger
  // The cursor stays where it is. The keys have it whenever the others let go.
  | keys

// With none, the player is only looking.
pub var tool: Tool? = :melt
pub var cell: Cell? = none
pub var holder = Holder.keys

pub live is_tapped = @holder == :finger

pub fn carry(chosen: Tool?) {
  @tool = chosen
  forget_tap()
}

pub fn put(target: Cell?, by: Holder) {
  @holder = by
  if target != @cell { @cell = target }
}

// Makes the next tap a first one.
pub fn forget_tap() {
  if @holder == :finger { @holder = :keys }
}

pub fn forget_mouse() {
  if @holder is :mouse(_) { @holder = :keys }
}

pub fn is_second_tap(target: Cell) -> Bool { @holder == :finger and @cell == target }
