// The strokes and colors that all the drawings share.
import browser
import math { tau }
import ../rules/grid { Level }

pub type Pen = CanvasRenderingContext2D

// The pressures run from the blue of the sea to the gold of starlight.
pub table hue_of(level: Level) -> Int {
  8    => 212
  7    => 250
  6    => 282
  5    => 318
  4    => 348
  3    => 14
  2    => 34
  else => 50
}

pub fn tint(level: Level, lightness: Int, alpha: F64 = 1.0) -> Text {
  "hsl({hue_of(level)} 70% {lightness}% / {alpha})"
}

// A number from 0 to 1 that looks random, and is always the same for the same arguments.
pub fn noise(a: Int, b: Int) -> F64 {
  wave = (F64(a) * 127.1 + F64(b) * 311.7 + 1.3).sin() * 43758.5453
  wave - wave.floor()
}

pub fn disc(pen: Pen, x: F64, y: F64, radius: F64, color: Str) {
  pen.fill_style = color
  pen.begin_path()
  pen.arc(x, y, radius, 0, tau)
  pen.fill()
}

pub fn ring(pen: Pen, x: F64, y: F64, radius: F64, color: Str, width: F64) {
  pen.begin_path()
  pen.arc(x, y, radius, 0, tau)
  outline(pen, color, width)
}

// Strokes the current path.
pub fn outline(pen: Pen, color: Str, width: F64) {
  pen.stroke_style = color
  pen.line_width = width
  pen.stroke()
}

pub fn glow(pen: Pen, x: F64, y: F64, radius: F64, hue: Int, strength: F64) {
  light = pen.create_radial_gradient(x, y, 0, x, y, radius)
  light.add_color_stop(0, "hsl({hue} 95% 70% / {strength})")
  light.add_color_stop(1, "hsl({hue} 95% 60% / 0)")
  pen.fill_style = light
  pen.fill_rect(x - radius, y - radius, 2.0 * radius, 2.0 * radius)
}

pub fn label(pen: Pen, text: Str, x: F64, y: F64, size: Int, color: Str) {
  pen.font = font_of(size)
  pen.text_align = :center
  pen.text_baseline = :middle
  pen.fill_style = color
  pen.fill_text(text, x, y)
}

// Dark words on a rounded patch of color.
pub fn pill(pen: Pen, text: Str, x: F64, y: F64, color: Str) {
  pen.font = font_of(15)
  width = pen.measure_text(text).width + 20.0
  pen.begin_path()
  pen.round_rect(x - width / 2.0, y - 12.0, width, 24.0, 12.0)
  pen.fill_style = color
  pen.fill()
  label(pen, text, x, y + 1.0, 15, "#06121f")
}

fn font_of(size: Int) -> Text { "700 {size}px system-ui, sans-serif" }
