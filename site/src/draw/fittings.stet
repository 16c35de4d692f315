// What's built in the chambers. Each is drawn about the origin, in a square of one cell.
import browser
import math { pi, tau }
import ../camera { center_of }
import ../rules/city { City }
import ../rules/grid { Cell, cell_count }
import ./brush { Pen, disc, glow, noise, outline, ring, tint }
import ./hearths
import ./scenery { Bounds }

const brass = "#e3b964"
const dark_brass = "#6b4c1c"

pub fn all(pen: Pen, town: City, glowing: [Cell], seen: Bounds, time: F64) {
  ice = town.habitat.shell
  for cell in 0..cell_count {
    if ice.tile(cell) is not :door | :farm | :nursery | :window | :hearth { continue }
    if not seen.is_near(center_of(cell)) { continue }
    pen.save()
    pen.translate(center_of(cell).x, center_of(cell).y)
    match ice.tile(cell) {
      :door => door(pen, town, cell)
      :farm => farm(pen, cell, town.yield_at(cell), time)
      :nursery => nursery(pen, time)
      :hearth if glowing.has(cell) => hearths.lit(pen, time + F64(cell))
      :hearth => hearths.cold(pen)
      else => porthole(pen, time)
    }

    pen.restore()
  }
}

// A door has a collar toward each open neighbor, and its iris opens for anyone in it.
fn door(pen: Pen, town: City, cell: Cell) {
  ice = town.habitat.shell
  pen.line_cap = :butt
  for other in grid.neighbors(cell) {
    if not ice.tile(other).is_open { continue }
    (here, there) = (center_of(cell), center_of(other))
    pen.begin_path()
    pen.move_to(0, 0)
    pen.line_to((there.x - here.x) * 0.58, (there.y - here.y) * 0.58)
    outline(pen, dark_brass, 30.0)
    outline(pen, brass, 26.0)
    outline(pen, tint(ice.level(other), 19), 19.0)
  }

  disc(pen, 0.0, 0.0, 26.5, dark_brass)
  disc(pen, 0.0, 0.0, 25.0, brass)
  disc(pen, 0.0, 0.0, 19.0, tint(ice.level(cell), 19))
  for rivet in 0..8 {
    angle = (F64(rivet) + 0.5) * tau / 8.0
    disc(pen, 22.0 * angle.cos(), 22.0 * angle.sin(), 1.3, dark_brass)
  }

  if not town.habitat.residents.any(one => one.at == cell) { iris(pen) }
}

fn iris(pen: Pen) {
  disc(pen, 0.0, 0.0, 18.0, "#a9803a")
  pen.begin_path()
  for blade in 0..6 {
    angle = F64(blade) * tau / 6.0
    pen.move_to(4.0 * angle.cos(), 4.0 * angle.sin())
    pen.line_to(18.0 * (angle + 1.2).cos(), 18.0 * (angle + 1.2).sin())
  }

  outline(pen, dark_brass, 1.6)
  disc(pen, 0.0, 0.0, 4.5, dark_brass)
}

// A farm has one fruit for each resident that it can feed.
fn farm(pen: Pen, cell: Cell, fruits: Int, time: F64) {
  glow(pen, 0.0, 6.0, 32.0, 150, 0.22)
  stalks = fruits + 1
  for stalk in 0..stalks {
    x = -14.0 + 28.0 * F64(stalk) / F64(stalks - 1)

    // Those on the left stay short, so that a neighborhood's number can't hide their fruit.
    height = min(26.0 + 14.0 * noise(cell, stalk), 41.0 + x)
    sway = 4.0 * (time * 1.1 + F64(cell + stalk)).sin()
    pen.begin_path()
    pen.move_to(x, 22)
    pen.quadratic_curve_to(x - sway, 22.0 - height / 2.0, x + sway, 22.0 - height)
    outline(pen, "#37c48c", 2.6)
    leaf(pen, x + 4.0, 22.0 - height * 0.3, -0.7)
    leaf(pen, x - 4.0, 22.0 - height * 0.55, 0.7)
    if stalk != fruits / 2 { disc(pen, x + sway, 22.0 - height, 3.8, "#e2ff9a") }
  }

  pen.fill_style = "#1d6b56"
  pen.begin_path()
  pen.round_rect(-19.0, 19.0, 38.0, 6.0, 3.0)
  pen.fill()
}

fn leaf(pen: Pen, x: F64, y: F64, lean: F64) {
  pen.fill_style = "#37c48c"
  pen.begin_path()
  pen.ellipse(x, y, 5.0, 2.0, lean, 0, tau)
  pen.fill()
}

// A nursery is a cupped shell with a fringe that waves.
fn nursery(pen: Pen, time: F64) {
  glow(pen, 0.0, 6.0, 32.0, 340, 0.3)
  for frond in 0..7 {
    angle = pi + F64(frond) * pi / 6.0 + 0.07 * (time * 1.4 + F64(frond)).sin()
    (x, y) = (20.0 * angle.cos(), 8.0 + 23.0 * angle.sin())
    pen.begin_path()
    pen.move_to(0, 14)
    pen.line_to(x, y)
    outline(pen, "rgb(255 170 195 / 0.45)", 2.0)
    disc(pen, x, y, 2.4, "#ffd3df")
  }

  pen.fill_style = "#f58fae"
  pen.begin_path()
  pen.ellipse(0, 11, 19, 13, 0, 0, pi)
  pen.fill()
  pen.fill_style = "#ffd3df"
  pen.begin_path()
  pen.ellipse(0, 11, 19, 3.5, 0, 0, tau)
  pen.fill()
}

// The window is a dome of glass that stands proud of the surface.
fn porthole(pen: Pen, time: F64) {
  glow(pen, 0.0, -26.0, 80.0, 50, 0.4 + 0.08 * time.sin())
  pen.begin_path()
  pen.arc(0, -24, 25, pi, tau)
  pen.fill_style = "rgb(200 235 255 / 0.3)"
  pen.fill()
  outline(pen, brass, 3.5)
  pen.begin_path()
  pen.arc(0, -24, 18, pi * 1.15, pi * 1.4)
  outline(pen, "rgb(255 255 255 / 0.8)", 2.0)
  pen.fill_style = tint(1, 19)
  pen.fill_rect(-22, -29, 44, 14)
  for side in [-26.0, 26.0] { ring(pen, side, -26.0, 2.5, brass, 5.0) }
}
