// Lets a test read the canvas as a player would: a color, or a number.
import test_tabs { BrowserTab, wait }
import ../camera { Camera, Point }
import ../playing { canvas }
import ../rules/city { City }
import ../rules/grid { Cell }
import ./colors { Rgb }

// The place is in the screen's pixels, from the canvas's top left corner.
pub fn pixel(tab: BrowserTab, x: F64, y: F64) -> Rgb {
  seen = tab.color_at(canvas(), x, y)
  (seen.r, seen.g, seen.b)
}

// Reads the canvas by its cells. Places are given from the middle of a cell, in the world's units,
// of which a cell has 60 each way.
pub data Sight { tab: BrowserTab, shot: Camera }

// It's right as long as the view rests at the sea, with its first zoom.
pub fn sight_of(tab: BrowserTab) -> Sight { Sight { tab, shot: playing.first_shot(tab) } }

// Shows the whole city at once, paused and still, and sharp enough for its numbers to be read.
pub fn look_over(town: City) -> Sight {
  tab = playing.visit_saved(playing.save_of(town), blank => {
    blank.resize(1280, 2100, pixel_ratio: 2.0)
    blank.set_reduced_motion(true)
  })

  tab.click("Look")
  playing.pause_at_once(tab)
  sight_of(tab)
}

pub fn Sight.point(self, tool: Str, cell: Cell) {
  @tab.click(tool)
  playing.point(@tab, grid.column_of(cell), grid.row_of(cell))
  wait(600ms)
}

pub fn Sight.color(self, cell: Cell, across: F64, down: F64) -> Rgb {
  middle = camera.center_of(cell)
  place = @shot.screen_at(Point { x: middle.x + across, y: middle.y + down })
  pixel(@tab, place.x, place.y)
}

pub type Ink = dark | light

// Reads a line of digits, which is centered on the place and `width` wide at most. `size` is the
// font's. Whatever doesn't look like any of the glyphs is read as "?".
pub fn Sight.read(
  self,
  cell: Cell,
  across: F64,
  down: F64,
  width: F64,
  size: F64,
  ink: Ink,
) -> Text {
  step = size / 20.0
  half = (width / step / 2.0).ceil().to_int_clamped()
  var text = "", strokes = List<List<Bool>>()
  for x in -half..=half {
    stroke = List.filled_by(21, y => {
      (r, g, b) = @color(cell, across + F64(x) * step, down + F64(y - 11) * step)
      if ink == :dark { r + g + b < 330 } else { min(r, min(g, b)) > 170 }
    })

    if stroke.has(true) { strokes.push(stroke) }
    if not strokes.is_empty() and (not stroke.has(true) or x == half) {
      text.add(glyph_for(strokes))
      strokes.clear()
    }
  }

  text
}

const glyph_names: List<Text> = ["0", "1", "2", "3", "4", "5", "6", "7", "8", "9", "→"]

// These are for a bold sans-serif, each stretched to fill eight squares by ten.
const glyph_rows: List<Text> = [
  "..####.. .#####.. .#####.. .######. ....###. #######.",
  ".######. ######.. ##..###. .#...### ...####. #######.",
  "###..### ...###.. .....### .....### ..#####. ###.....",
  "###..### ...###.. .....### .....### ..##.##. #####...",
  "###..### ...###.. ....###. ..#####. .##..##. #######.",
  "###..### ...###.. ...###.. ....#### ##...##. .....###",
  "###..### ...###.. ..###... .....### ######## .....###",
  "###..### ...###.. .###.... .....### ######## .....###",
  ".######. ######## ######## ##...### .....##. ##..###.",
  "..####.. ######## ######## .######. .....##. .#####..",

  "..#####. ######## .######. ..####.. .....#..",
  ".###..#. ######## .##..##. ###..##. .....##.",
  ".##..... .....### ###..### ###..### .....##.",
  "######.. .....##. .##..##. ###..### ......##",
  "#######. ....###. .######. ###..### ########",
  "###..### ....##.. .######. .####### ########",
  "###..### ...###.. ###..### ..###### ......##",
  "###..### ...##... ###..### .....##. .....##.",
  ".######. ..###... ###..### .#..###. .....##.",
  "..####.. ..###... .######. .####... .....#..",
]

const glyphs_across = 6

fn is_inked(glyph: Int, x: Int, y: Int) -> Bool {
  glyph_rows[glyph / glyphs_across * 10 + y][glyph % glyphs_across * 9 + x] == '#'
}

// The strokes are a glyph's columns of dots, from the left.
fn glyph_for(strokes: [List<Bool>]) -> Text {
  top = strokes.filter_map(stroke => stroke.find(true)).min() else 0
  height = (strokes.filter_map(stroke => stroke.find_last(true)).max() else 0) + 1 - top

  // Each of a glyph's 80 squares is compared at nine points.
  var misses = List.filled(glyph_names.size, 0)
  for x in 0..24 {
    for y in 0..30 {
      dot = strokes[(2 * x + 1) * strokes.size / 48][top + (2 * y + 1) * height / 60]
      for glyph, edit count in misses {
        if dot != is_inked(glyph, x / 3, y / 3) { count += 1 }
      }
    }
  }

  best = misses.find_min_by(count => count) else 0
  if misses[best] < 80 * 9 / 3 { glyph_names[best] } else { "?" }
}
