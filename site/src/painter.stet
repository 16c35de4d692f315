// The loop that paints the canvas, from the page's state at each frame.
import browser
import ./draw/scene
import ./game
import ./hand
import ./line
import ./rules/hearth
import ./rules/spotlight
import ./viewport

const reveal_ms = 5000.0

var starlight = 0.0

live glowing = hearth.lit_chambers(game.town.habitat.shell)

// The sky comes out slowly once somebody has seen it.
task reveal_sky {
  restart on game.town.habitat.stargazer

  @starlight = 0.0
  if game.town.habitat.stargazer is none { return }
  start = await Window.next_frame()
  while @starlight < 1.0 {
    now = await Window.next_frame()
    @starlight = min((now - start) / reveal_ms, 1.0)
  }
}

pub fn animate(canvas: HTMLCanvasElement) {
  pen = canvas.get_context("2d") else return
  highest = spotlight.highest_resident(game.town.habitat)
  viewport.open(F64(canvas.client_width), F64(canvas.client_height), highest)

  // This stops the swaying and the twinkling, though people still swim.
  is_still = Window.matches_media("(prefers-reduced-motion: reduce)")
  loop {
    now = await Window.next_frame()
    sharpness = fit(canvas)
    frame = scene.Frame {
      shot: viewport.shot,
      sharpness,
      time: if is_still { 0.0 } else { now / 1000.0 },
      stride: game.stride,
      starlight: @starlight,
      ending: game.ending,
      glowing: @glowing,
      sites: hand.sites,
      shown: line.outlined,
      bursts: hand.bursts,
    }

    scene.paint(pen, game.town, frame)
  }
}

// Matches the canvas and the view to the room that they have, and returns the canvas's sharpness.
fn fit(canvas: HTMLCanvasElement) -> F64 {
  (width, height) = (F64(canvas.client_width), F64(canvas.client_height))
  viewport.fit(width, height)
  sharpness = min(window.device_pixel_ratio, 2.0)
  (across, down) = ((width * sharpness).to_int_clamped(), (height * sharpness).to_int_clamped())
  if canvas.width != across { canvas.width = across }
  if canvas.height != down { canvas.height = down }
  sharpness
}
