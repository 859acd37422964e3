// The canvas, and the loop that paints it.
import browser
import ./career
import ./draw/camera { Camera }
import ./draw/scenery { Scenery }
import ./game
import ./picture
import ./rules/vector { Vector }
import ./steering

pub view Rink() {
  <canvas
    role="img"
    aria-label="The hotel from above"
    on.mount={await animate(element)}
    on.pointerdown={steering.grab(event)}
    on.pointermove={steering.drag(event)}
    on.pointerup={steering.lift(event)}
    on.pointercancel={steering.lift(event)}
  ></canvas>
}

fn animate(canvas: HTMLCanvasElement) {
  pen = canvas.get_context("2d") else return
  var backdrop = Scenery(), closeness = 0.0
  var last_frame = await Window.next_frame()
  loop {
    now = await Window.next_frame()

    // A hidden tab gets no frames, so a long gap counts as a short one.
    elapsed = min(now - last_frame, 100.0)
    last_frame = now
    closeness = eased(closeness, if game.is_run_under_way { 1.0 } else { 0.0 }, elapsed)
    lens = Camera(fit(canvas), game.lap.run.position_at(game.shown_ticks), closeness)
    waiter = game.lap.skater
    game.advance(elapsed, steering.controls(waiter, lens), steering.is_fresh(waiter, lens))
    picture.advance(elapsed)
    backdrop.draw(pen, lens, career.season, game.shown_days)
    picture.draw(pen, lens, if prefers_stillness() { 0.0 } else { now / 1000.0 })
  }
}

fn eased(from: F64, to: F64, milliseconds: F64) -> F64 { from + (to - from) * milliseconds / 200.0 }

fn prefers_stillness() -> Bool { Window.matches_media("(prefers-reduced-motion: reduce)") }

// Gives the canvas a pixel for each of the screen's, and returns its size on the page.
fn fit(canvas: HTMLCanvasElement) -> Vector {
  size = Vector(max(F64(canvas.client_width), 1.0), max(F64(canvas.client_height), 1.0))
  pixels = size * min(window.device_pixel_ratio, 2.0)
  (width, height) = (pixels.x.to_int_clamped(1), pixels.y.to_int_clamped(1))
  if canvas.width != width or canvas.height != height {
    canvas.width = width
    canvas.height = height
  }

  size
}
