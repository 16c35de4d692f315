// Puts the drawings together into one frame.
import browser
import ../camera { Camera }
import ../preview { Preview }
import ../rules/city { City }
import ../rules/grid { Cell }
import ../rules/spotlight { Stargazing }
import ../rules/terrain
import ./brush { Pen }
import ./chambers
import ./fittings
import ./hearths
import ./marks { Burst }
import ./people { Stride }
import ./scenery
import ./sky
import ./stargazing

// `time` is in seconds, and `sharpness` is how many of the canvas's pixels go to one of the
// screen's.
pub data Frame {
  shot: Camera,
  sharpness: F64,
  time: F64,
  stride: Stride,
  starlight: F64,
  ending: Stargazing?,
  glowing: List<Cell>,  // The neighborhoods of the lit hearths.
  sites: List<Cell>,
  shown: Preview?,
  bursts: List<Burst>,
}

pub fn paint(pen: Pen, town: City, frame: Frame) {
  (shot, sharpness) = (frame.shot, frame.sharpness)
  pen.set_transform(sharpness, 0, 0, sharpness, 0, 0)
  pen.fill_style = "#02040b"
  pen.fill_rect(0, 0, shot.width, shot.height)
  pen.line_cap = :round
  pen.line_join = :round

  pen.save()
  origin = shot.screen_at(camera.Point { x: 0.0, y: 0.0 })
  pen.translate(origin.x, origin.y)
  pen.scale(shot.scale, shot.scale)
  world(pen, town, frame)
  overlay(pen, town, frame)
  pen.restore()

  scenery.gauge(pen, shot)
}

fn world(pen: Pen, town: City, frame: Frame) {
  ice = town.habitat.shell
  seen = scenery.bounds_of(frame.shot)
  sky.paint(pen, seen, frame.starlight, frame.time)
  scenery.ice(pen, seen)
  chambers.stones(pen, visible(ice.cells_with(:stone), seen))
  for cell in visible(ice.cells_with(:salt), seen) { chambers.salt(pen, cell) }
  for cell in town.relics { chambers.relic(pen, cell, frame.time) }
  glowing = visible(frame.glowing, seen)
  hearths.halo(pen, glowing, frame.time)
  chambers.neighborhoods(pen, ice)
  chambers.frost(pen, ice)
  hearths.warm_water(pen, ice, glowing, frame.time)
  scenery.ocean(pen, seen, frame.time)
  scenery.icicles(pen, seen, ice)
  marks.sites(pen, frame.sites)
  fittings.all(pen, town, glowing, seen, frame.time)
  chambers.pressure_tags(pen, ice)
  if frame.ending is some(ending) {
    stargazing.paint(pen, town, ending, seen, frame.stride, frame.time)
  } else {
    people.all(pen, town.habitat, seen, frame.stride, frame.time)
  }
}

fn visible(cells: [Cell], seen: scenery.Bounds) -> List<Cell> {
  cells.filter(cell => seen.is_near(camera.center_of(cell)))
}

fn overlay(pen: Pen, town: City, frame: Frame) {
  ice = town.habitat.shell
  if ice.cells_with(:door).is_empty() and town.habitat.stargazer is none {
    marks.first_step(pen, terrain.first_door, frame.time)
  }

  for flash in frame.bursts { marks.burst(pen, flash) }
  shown = frame.shown else return
  marks.cursor(pen, shown)
  who = shown.at_risk() else return

  // A refusal stays up for a while, and the city may have been replaced since.
  if who >= town.habitat.residents.size { return }
  place = people.place_of(town.habitat, who, frame.stride, frame.time)
  marks.warning(pen, shown.cell, place, frame.time)
}
