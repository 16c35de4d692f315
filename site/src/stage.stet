// The canvas, and the gestures that move around it.
import browser
import extra/gestures
import ./camera { Camera }
import ./draw/scene
import ./game

var shot = Camera(1.0, 1.0)
var pointers = gestures.Pointers.new()

fn animate(canvas: HTMLCanvasElement) {
  pen = canvas.get_context("2d") else return
  @shot = Camera(F64(canvas.client_width), F64(canvas.client_height))
  loop {
    now = await Window.next_frame()
    sharpness = fit(canvas)
    frame = scene.Frame { shot: @shot, sharpness, time: now / 1000.0, stride: game.stride }
    scene.paint(pen, game.town, frame)
  }
}

// Matches the canvas and the camera to the room that they have, and returns the canvas's sharpness.
fn fit(canvas: HTMLCanvasElement) -> F64 {
  (width, height) = (F64(canvas.client_width), F64(canvas.client_height))
  if width != @shot.width or height != @shot.height {
    @shot = Camera(width, height).looking_at(@shot.center)
  }

  sharpness = min(window.device_pixel_ratio, 2.0)
  (across, down) = ((width * sharpness).to_int_clamped(), (height * sharpness).to_int_clamped())
  if canvas.width != across { canvas.width = across }
  if canvas.height != down { canvas.height = down }
  sharpness
}

pub view Stage() {
  <canvas
    role="img"
    aria-label="The ice"
    on.mount={await animate(element)}
    on.pointerdown={if event.button == 0 { @pointers.press(event) }}
    on.pointermove={if @pointers.move(event) is some(motion) { @shot = @shot.following(motion) }}
    on.pointerup={@pointers.lift(event)}
    on.pointercancel={@pointers.cancel(event)}
    on.wheel={
      event.prevent_default()
      @shot = @shot.following(gestures.wheel(event))
    }
  ></canvas>
}
