// The canvas, and the loop that paints it.
import browser
import ../game
import ./figure { draw_whale }
import ./frame { Frame }
import ./pen { Pen }
import ./sky { draw_sky }
import ./swimmers { Swimmer, follow }
import ./water

var swimmers = List<Swimmer>()

pub view Sea() {
  <canvas role="img" aria-label="The family in the sea" on.mount={await animate(element)}></canvas>
}

fn animate(canvas: HTMLCanvasElement) {
  pen = canvas.get_context("2d") else return
  var last_frame = await Window.next_frame(), seconds = 0.0
  loop {
    now = await Window.next_frame()
    elapsed = min(now - last_frame, 250.0) / 1000.0
    last_frame = now
    if not Window.matches_media("(prefers-reduced-motion: reduce)") { seconds += elapsed }
    @swimmers = follow(@swimmers, game.family, elapsed, 4.0 + 0.4 * game.pace.minutes_a_second)
    (width, height) = fit(canvas, pen)
    paint(pen, Frame { width, height, seconds, minute: F64(game.family.minute()) })
  }
}

// Gives the canvas one pixel for each of the screen's, and returns its size in CSS pixels.
fn fit(canvas: HTMLCanvasElement, pen: Pen) -> (F64, F64) {
  ratio = min(window.device_pixel_ratio, 2.0)
  (width, height) = (F64(max(canvas.client_width, 1)), F64(max(canvas.client_height, 1)))
  (across, down) =
    ((width * ratio).to_int_clamped(1, 8192), (height * ratio).to_int_clamped(1, 8192))
  if canvas.width != across { canvas.width = across }
  if canvas.height != down { canvas.height = down }
  pen.set_transform(F64(across) / width, 0, 0, F64(down) / height, 0, 0)
  (width, height)
}

fn paint(pen: Pen, frame: Frame) {
  draw_sky(pen, frame)
  water.draw_water(pen, frame)
  water.draw_depth_marks(pen, frame)
  water.draw_reach(pen, frame, game.family.calf)
  for swimmer in @swimmers {
    draw_whale(pen, frame, swimmer, game.family.find(swimmer.id)?.is_napping() else false)
  }

  water.draw_surface(pen, frame)
}
