// The residents, who glow with the color of the pressure that they hatched in.
import browser
import math { pi, tau }
import ../camera { Point, cell_size, center_of, nearest_cell }
import ../rules/grid { Cell }
import ../rules/habitat { Habitat }
import ../rules/resident { Resident }
import ../rules/shell { Shell }
import ./brush { Pen, disc, glow, hue_of, noise, outline, tint }
import ./scenery { Bounds }

const ink = "#101428"

// Where everyone was a beat ago, and how far they've come since, from 0 to 1.
pub data Stride { from: List<Cell> = [], progress: F64 = 0.0 }

// The cell that someone is drawn swimming from.
fn Stride.start_of(self, habitat: Habitat, who: Size) -> Cell {
  require who < habitat.residents.size

  // Nobody is seen in ice, or at a pressure that they can't bear, whatever has just been cut.
  claim habitat.residents[who].can_enter(habitat.shell, result)

  one = habitat.residents[who]
  if @from.get(who) is some(cell) and one.can_enter(habitat.shell, cell) { cell } else { one.at }
}

pub fn place_of(habitat: Habitat, who: Size, stride: Stride, time: F64) -> Point {
  one = habitat.residents[who]
  to = spot_in(habitat, who, one.at, time)
  from = spot_in(habitat, who, stride.start_of(habitat, who), time)
  eased = 0.5 - 0.5 * (pi * stride.progress).cos()
  Point { x: from.x + (to.x - from.x) * eased, y: from.y + (to.y - from.y) * eased }
}

// Each resident drifts about a spot of their own, so that a crowd isn't drawn as one.
pub fn spot_in(habitat: Habitat, who: Size, cell: Cell, time: F64) -> Point {
  center = center_of(cell)
  if habitat.residents[who].stage() == :egg { return Point { x: center.x, y: center.y + 2.0 } }
  across = (time * 0.45 + tau * noise(who, 1)).sin()
  down = (time * 0.6 + tau * noise(who, 2)).sin()
  match habitat.shell.tile(cell) {
    :sea => Point { x: center.x + 22.0 * across, y: center.y + 32.0 + 24.0 * down }
    :door => Point { x: center.x + 3.0 * across, y: center.y - 2.0 + 3.0 * down }
    :window => Point { x: center.x + 3.0 * across, y: center.y - 30.0 + 2.0 * down }
    else => Point { x: center.x + 12.0 * across, y: center.y - 3.0 + 10.0 * down }
  }
}

// The cell that someone would be in, if they were drawn at this point. Those in the sea drift below
// the grid, and those in a window rise above it into the dome.
pub fn cell_around(ice: Shell, point: Point) -> Cell? {
  cell = nearest_cell(point)
  (across, down) = (point.x - center_of(cell).x, point.y - center_of(cell).y)
  is_level_with_it = match ice.tile(cell) {
    :sea => true
    :window => down >= -cell_size
    else => down.abs() <= cell_size / 2.0
  }

  if is_level_with_it and across.abs() <= cell_size / 2.0 { cell } else { none }
}

pub fn all(pen: Pen, habitat: Habitat, seen: Bounds, stride: Stride, time: F64) {
  for who, one in habitat.residents {
    place = place_of(habitat, who, stride, time)
    if seen.is_near(place) { paint(pen, who, one, place, time) }
  }
}

pub fn paint(pen: Pen, who: Size, one: Resident, place: Point, time: F64, is_rimmed: Bool = false) {
  pen.save()
  pen.translate(place.x, place.y)
  if one.stage() == :egg {
    egg(pen, one, time)
  } else {
    swimmer(pen, one, time + 7.0 * F64(who), is_rimmed)
  }

  pen.restore()
}

// The arc around an egg closes as it comes near to hatching.
fn egg(pen: Pen, one: Resident, time: F64) {
  ripeness = F64(one.age) / F64(resident.hatching_age)
  glow(pen, 0.0, 0.0, 22.0, hue_of(one.home), 0.7)
  pen.fill_style = tint(one.home, 90)
  pen.begin_path()
  pen.ellipse(0, 0, 7, 8.5, 0.25 * ripeness * (time * 7.0).sin(), 0, tau)
  pen.fill()
  disc(pen, 0.0, 1.0, 1.5 + 3.0 * ripeness, tint(one.home, 60))
  pen.begin_path()
  pen.arc(0, 0, 12.5, -pi / 2.0, tau * ripeness - pi / 2.0)
  outline(pen, "white", 1.8)
}

fn swimmer(pen: Pen, one: Resident, time: F64, is_rimmed: Bool) {
  size = if one.stage() == :child { 0.62 } else { 1.0 }
  squeeze = 0.07 * (time * 3.2).sin()
  pen.scale(size * (1.0 + squeeze), size * (1.0 - squeeze))
  glow(pen, 0.0, 0.0, 26.0, hue_of(one.home), 0.5)

  pen.begin_path()
  for x in [-6.0, -2.0, 2.0, 6.0] {
    wave = 3.0 * (time * 3.2 + x).sin()
    pen.move_to(x, 3)
    pen.quadratic_curve_to(x + wave, 9, x - wave, 15)
  }

  if is_rimmed { outline(pen, ink, 4.5) }
  outline(pen, tint(one.home, 76), 1.8)
  pen.begin_path()
  pen.ellipse(0, 2, 10, 12, 0, pi, tau)
  pen.quadratic_curve_to(0, 8, -10, 2)
  if is_rimmed { outline(pen, ink, 4.5) }
  pen.fill_style = tint(one.home, 82)
  pen.fill()

  is_blinking = time.floor_mod(4.3) < 0.14
  for x in [-3.8, 3.8] {
    disc(pen, x, -1.5, if is_blinking { 0.7 } else { 1.9 }, ink)
  }
}
