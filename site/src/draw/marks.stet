// What's drawn over the world to help the player: where a tool can go, and what it would do.
import browser
import math { tau }
import ../camera { Point, cell_size, center_of }
import ../preview { Preview, Verdict }
import ../rules/grid { Cell }
import ./brush { Pen, disc, label, noise, outline, pill, ring, tint }

pub const burst_seconds = 1.1

// The flash where a tool was used or refused.
pub data Burst { cell: Cell, is_refusal: Bool, caption: Text = "", seconds: F64 = 0.0 }

table color_of(verdict: Verdict) -> Str {
  :neutral => "#ffffff"
  :allowed => "#9dffcf"
  :costly  => "#ffd479"
  :refused => "#ff6b7a"
}

fn square(pen: Pen, cell: Cell, inset: F64) {
  (center, half) = (center_of(cell), cell_size / 2.0 - inset)
  pen.round_rect(center.x - half, center.y - half, 2.0 * half, 2.0 * half, 14.0)
}

pub fn sites(pen: Pen, cells: [Cell]) {
  pen.begin_path()
  for cell in cells { square(pen, cell, 7.0) }
  pen.fill_style = "rgb(10 40 80 / 0.12)"
  pen.fill()
  outline(pen, "rgb(255 255 255 / 0.38)", 1.2)
}

pub fn cursor(pen: Pen, shown: Preview) {
  for shift in shown.shifts {
    pen.begin_path()
    square(pen, shift.cell, 5.0)
    pen.fill_style = tint(shift.level, 35, alpha: 0.75)
    pen.fill()
    label(pen, "→{shift.level}", center_of(shift.cell).x, center_of(shift.cell).y, 20, "white")
  }

  pen.begin_path()
  square(pen, shown.cell, 1.0)
  outline(pen, "rgb(2 8 20 / 0.6)", 6.0)
  outline(pen, color_of(shown.verdict), 3.0)

  center = center_of(shown.cell)
  if shown.cost is some(cost) and cost > 0 {
    pill(pen, "{cost}", center.x, center.y - 32.0, color_of(shown.verdict))
  }
}

// Rings the resident whom a cut would harm, with a line back to the cut.
pub fn warning(pen: Pen, cut: Cell, place: Point, time: F64) {
  pen.begin_path()
  pen.move_to(center_of(cut).x, center_of(cut).y)
  pen.line_to(place.x, place.y)
  pen.set_line_dash([2.0, 8.0])
  outline(pen, color_of(:refused), 3.0)
  pen.set_line_dash(List<F64>())
  ring(pen, place.x, place.y, 21.0 + 2.5 * (time * 6.0).sin(), color_of(:refused), 3.0)
}

pub fn burst(pen: Pen, flash: Burst) {
  (center, spent) = (center_of(flash.cell), min(flash.seconds / burst_seconds, 1.0))
  spread = 1.0 - (1.0 - spent).powi(3)
  pen.global_alpha = 1.0 - spent
  if flash.is_refusal {
    ring(pen, center.x, center.y, 20.0 + 26.0 * spread, color_of(:refused), 5.0)
  } else {
    ring(pen, center.x, center.y, 12.0 + 46.0 * spread, "#ffe9b8", 3.0)
    for bubble in 0..12 {
      (angle, reach) = (tau * noise(bubble, flash.cell), spread * (20.0 + 36.0 * noise(3, bubble)))
      (x, y) = (center.x + reach * angle.cos(), center.y + reach * angle.sin() - 22.0 * spent)
      disc(pen, x, y, 1.5 + 3.0 * noise(bubble, 5), "#eaf9ff")
    }
  }

  pen.global_alpha = 1.0 - spent.powi(3)
  if not flash.caption.is_empty() {
    pill(pen, flash.caption, center.x, center.y - 36.0 - 30.0 * spread, "#ffe9b8")
  }

  pen.global_alpha = 1
}

// Shows a new player where their first door should go.
pub fn first_step(pen: Pen, cell: Cell, time: F64) {
  center = center_of(cell)
  ring(pen, center.x, center.y, 20.0 + 2.0 * (time * 3.0).sin(), color_of(:costly), 3.0)
  pill(pen, "Choose Door, and fit it here", center.x, center.y - 60.0, color_of(:costly))
}
