// What part of the world is on the screen. The world's origin is the top left corner of the grid.
import extra/gestures { Motion }
import ./rules/grid { Cell }

pub const cell_size = 60.0
pub const world_width = F64(grid.columns) * cell_size
pub const world_height = F64(grid.rows) * cell_size

// How far the view can go past the grid.
pub const sky_height = 520.0
pub const sea_depth = 130.0
const side_margin = 70.0

// At first a cell is big enough for a finger, even if the grid is then wider than the screen.
const least_first_scale = 0.62
const most_scale = 2.2

pub data Point { x: F64, y: F64 }

pub fn center_of(cell: Cell) -> Point {
  Point {
    x: (F64(grid.column_of(cell)) + 0.5) * cell_size,
    y: (F64(grid.row_of(cell)) + 0.5) * cell_size,
  }
}

pub fn nearest_cell(point: Point) -> Cell {
  column = (point.x / cell_size).floor().to_int_clamped(0, grid.columns - 1)
  row = (point.y / cell_size).floor().to_int_clamped(0, grid.rows - 1)
  row * grid.columns + column
}

// The frame's size is in the screen's pixels, and `scale` is how many go to a unit of the world.
pub data Camera { width: F64, height: F64, center: Point, scale: F64 }

// It starts at the sea.
pub fn Camera.new(width: F64, height: F64) -> Camera {
  fit = min(width / (world_width + 2.0 * side_margin), height / (10.0 * cell_size))
  center = Point { x: world_width / 2.0, y: world_height + sea_depth }
  Camera { width, height, center, scale: max(fit, least_first_scale) }.held_in()
}

pub fn Camera.world_at(self, x: F64, y: F64) -> Point {
  Point { x: @center.x + (x - @width / 2.0) / @scale, y: @center.y + (y - @height / 2.0) / @scale }
}

pub fn Camera.screen_at(self, point: Point) -> Point {
  Point {
    x: (point.x - @center.x) * @scale + @width / 2.0,
    y: (point.y - @center.y) * @scale + @height / 2.0,
  }
}

pub fn Camera.sees(self, point: Point) -> Bool {
  pixel = @screen_at(point)
  0.0 <= pixel.x <= @width and 0.0 <= pixel.y <= @height
}

pub fn Camera.cell_under(self, x: F64, y: F64) -> Cell? {
  point = @world_at(x, y)
  grid.cell_at(
    try (point.x / cell_size).floor().to_int(),
    try (point.y / cell_size).floor().to_int(),
  )
}

pub fn Camera.looking_at(self, center: Point) -> Camera { Camera { ..self, center }.held_in() }

// Pans and zooms so that what was under the gesture stays under it.
pub fn Camera.following(self, motion: Motion) -> Camera {
  held = @world_at(motion.x - motion.dx, motion.y - motion.dy)
  zoomed = Camera { ..self, scale: (@scale * motion.scale).clamp(@least_scale(), most_scale) }
  slipped = zoomed.world_at(motion.x, motion.y)
  zoomed.looking_at(Point { x: @center.x + held.x - slipped.x, y: @center.y + held.y - slipped.y })
}

// Moves as little as it can to have the point on the screen, with a cell or so to spare.
pub fn Camera.showing(self, point: Point) -> Camera {
  across = max(@width / @scale / 2.0 - 1.5 * cell_size, 0.0)
  down = max(@height / @scale / 2.0 - 1.5 * cell_size, 0.0)
  @looking_at(Point {
    x: @center.x.clamp(point.x - across, point.x + across),
    y: @center.y.clamp(point.y - down, point.y + down),
  })
}

// Has this cell under the sky, however the view was before. The sky takes three quarters of the
// view, unless the cell needs the room.
pub fn Camera.on_sky(self, over: Cell) -> Camera {
  first = Camera(@width, @height)
  center = Point { x: center_of(over).x, y: -0.25 * @height / first.scale }
  bottom = center_of(over).y + cell_size / 2.0
  first.spanning(center, -max(bottom / 2.0, 2.0 * cell_size), bottom)
}

// Has the sea and the layer that the founders live in, however the view was before.
pub fn Camera.on_founders(self) -> Camera {
  top = F64(grid.first_row_of(grid.sea_level)) * cell_size
  center = Point { x: world_width / 2.0, y: top + 1.5 * cell_size }

  // Swimmers drift below the sea's row.
  Camera(@width, @height).spanning(center, top, world_height + 0.75 * cell_size)
}

// Looks as near to the point as it can with all between two heights in view, and zooms out if that
// needs it.
fn Camera.spanning(self, center: Point, top: F64, bottom: F64) -> Camera {
  scale = max(min(@scale, @height / (bottom - top)), @least_scale())
  half = @height / scale / 2.0
  y = max(min(center.y, top + half), bottom - half)
  Camera { ..self, scale }.looking_at(Point { ..center, y })
}

// Pans and zooms a part of the way, from 0 to 1, to another view in the same frame.
pub fn Camera.toward(self, other: Camera, part: F64) -> Camera {
  Camera { ..self, scale: @scale + (other.scale - @scale) * part }.looking_at(Point {
    x: @center.x + (other.center.x - @center.x) * part,
    y: @center.y + (other.center.y - @center.y) * part,
  })
}

// At this scale, everything from the sky to the sea is in view.
fn Camera.least_scale(self) -> F64 {
  (@height / (sky_height + world_height + sea_depth)).clamp(0.05, least_first_scale)
}

fn Camera.held_in(self) -> Camera {
  scale = @scale.clamp(@least_scale(), most_scale)
  x = hold(@center.x, @width / scale, -side_margin, world_width + side_margin)
  y = hold(@center.y, @height / scale, -sky_height, world_height + sea_depth)
  Camera { ..self, center: Point { x, y }, scale }
}

// Keeps a span between two edges, or centers it if it's too long for that.
fn hold(middle: F64, span: F64, low: F64, high: F64) -> F64 {
  (least, most) = (low + span / 2.0, high - span / 2.0)
  if least < most { middle.clamp(least, most) } else { (low + high) / 2.0 }
}
