// Puts the drawings together into one frame.
import browser
import ../camera { Camera }
import ./brush { Pen }
import ./scenery

// `time` is in seconds, and `sharpness` is how many of the canvas's pixels go to one of the
// screen's.
pub fn paint(pen: Pen, shot: Camera, sharpness: F64, time: F64) {
  pen.set_transform(sharpness, 0, 0, sharpness, 0, 0)
  pen.fill_style = "#02040b"
  pen.fill_rect(0, 0, shot.width, shot.height)
  pen.line_cap = :round
  pen.line_join = :round

  pen.save()
  origin = shot.screen_at(camera.Point { x: 0.0, y: 0.0 })
  pen.translate(origin.x, origin.y)
  pen.scale(shot.scale, shot.scale)
  seen = scenery.bounds_of(shot)
  scenery.ice(pen, seen)
  scenery.ocean(pen, seen, time)
  scenery.icicles(pen, seen, _ => false)
  pen.restore()

  scenery.gauge(pen, shot)
}
