// In this frame a cell is 60 pixels, the grid starts 70 from the left, and the sea's row starts
// 410 from the top.
fn at_the_sea() -> Camera { Camera(1040.0, 600.0) }

test "a pixel is matched to the cell under it, or to none outside the grid" {
  expect at_the_sea().cell_under(71.0, 411.0) == grid.cell_at(0, 23)
  expect at_the_sea().cell_under(969.0, 409.0) == grid.cell_at(14, 22)
  expect at_the_sea().cell_under(69.0, 300.0) is none
  expect at_the_sea().cell_under(500.0, 471.0) is none
}

test "a drag carries the ice along, and stops at the sky and the sea" {
  drag = Motion { x: 100.0, y: 531.0, dy: 120.0 }
  expect at_the_sea().following(drag).cell_under(100.0, 531.0) == grid.cell_at(0, 23)
  expect at_the_sea().following(Motion { ..drag, dy: -500.0 }) == at_the_sea()
  expect at_the_sea().following(Motion { ..drag, dy: 9000.0 }).world_at(0.0, 0.0).y == -sky_height
}

test "a zoom keeps the same cell under the pointer" {
  zoomed = at_the_sea().following(Motion { x: 700.0, y: 200.0, scale: 2.0 })
  expect zoomed.scale == 2.0 and zoomed.cell_under(700.0, 200.0) == grid.cell_at(10, 19)
}

test "any cell can be brought onto a phone's screen" (cell: Cell) {
  point = Camera(390.0, 480.0).showing(center_of(cell)).screen_at(center_of(cell))
  expect 0.0 < point.x < 390.0 and 0.0 < point.y < 480.0
}

// A frame from the ending's on a phone on its side up to a 4K screen's, at any zoom.
fn any_view(across: u16, down: u16, zoom: u8) -> Camera {
  first = Camera(F64(320 + Int(across) % 3600), F64(80 + Int(down) % 2100))
  first.following(Motion { x: 0.0, y: 0.0, scale: F64(zoom) / 64.0 })
}

// These are a pixel or so inside a cell's corners.
fn sees_all_of(shot: Camera, middle: Point) -> Bool {
  [-29.0, 29.0].all(out => shot.sees(Point { x: middle.x + out, y: middle.y + out }))
}

test "from any view, the sky's has all of its cell, and about two rows of sky over that" (
  across: u16,
  down: u16,
  zoom: u8,
  cell: Cell,
) {
  shot = any_view(across, down, zoom).on_sky(cell)
  expect sees_all_of(shot, center_of(cell)) and shot.sees(Point { ..center_of(cell), y: -119.0 })
}

test "from any view, the founders' has their rooms, and the sea as low as they drift" (
  across: u16,
  down: u16,
  zoom: u8,
) {
  shot = any_view(across, down, zoom).on_founders()
  for x in [330.0, 570.0] {
    for y in [1290.0, 1452.0] { expect sees_all_of(shot, Point { x, y }) }
  }
}
