// The canvas, and the loop that paints it.
import browser
import ../game
import ../picking
import ../rules/names { WhaleId }
import ./frame { Frame }
import ./pen { Pen }
import ./pod { Pod }
import ./scene { paint }
import ./swimmers { Swimmer, adult_at, follow }

var swimmers = List<Swimmer>()

pub view Sea() {
  var is_over_whale = false

  // Pressing a whale is a shortcut. The number keys and her card do the same for a keyboard.
  <div
    role="presentation"
    class.over-whale={@is_over_whale}
    on.pointermove={@is_over_whale = whale_under(event) is not none}
    on.click={picking.pick(whale_under(event))}
  >
    <canvas
      role="img"
      aria-label="The family in the sea"
      on.mount={await animate(element)}
    ></canvas>
  </div>
}

fn whale_under(event: PointerEvent) -> WhaleId? {
  adult_at(@swimmers, frame_of(event.width, event.height), event.x, event.y)
}

fn frame_of(width: F64, height: F64, seconds: F64 = 0.0) -> Frame {
  Frame {
    width,
    height,
    seconds,
    minute: F64(game.family.minute()),
    adults: F64(game.family.whales.size),
  }
}

fn animate(canvas: HTMLCanvasElement) {
  pen = canvas.get_context("2d") else return
  var last_frame = await Window.next_frame(), seconds = 0.0, pod = Pod {}
  loop {
    now = await Window.next_frame()
    elapsed = min(now - last_frame, 250.0) / 1000.0
    last_frame = now
    if not Window.matches_media("(prefers-reduced-motion: reduce)") { seconds += elapsed }
    briskness = 4.0 + 0.4 * game.pace.minutes_a_second
    @swimmers = follow(@swimmers, game.family, elapsed, briskness)
    pod.follow(game.family.logbook.today, elapsed, briskness)
    (width, height) = fit(canvas, pen)
    paint(
      pen,
      frame_of(width, height, seconds: seconds),
      game.family,
      @swimmers,
      pod,
      picking.picked?.id,
    )
  }
}

// Gives the canvas one pixel for each of the screen's, and returns its size in CSS pixels.
fn fit(canvas: HTMLCanvasElement, pen: Pen) -> (F64, F64) {
  ratio = min(window.device_pixel_ratio, 2.0)
  (width, height) = (F64(max(canvas.client_width, 1)), F64(max(canvas.client_height, 1)))
  (across, down) =
    ((width * ratio).to_int_clamped(1, 8192), (height * ratio).to_int_clamped(1, 8192))
  if canvas.width != across { canvas.width = across }
  if canvas.height != down { canvas.height = down }
  pen.set_transform(F64(across) / width, 0, 0, F64(down) / height, 0, 0)
  (width, height)
}
