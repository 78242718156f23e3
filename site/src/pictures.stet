// The canvases, which follow the act from frame to frame.
import browser
import ./art/ring_view
import ./art/side_view
import ./game

pub table Angle | label: Str {
  side          | "The bicycle on the humps, from the side"
  ring          | "The ring from above, with a star wherever you have found the smooth line"
}

pub view Picture(angle: Angle) {
  <div class="picture {angle.name}-view">
    <canvas role="img" aria-label={angle.label} on.mount={await animate(element, angle)}></canvas>
  </div>
}

fn animate(canvas: HTMLCanvasElement, angle: Angle) {
  pen = canvas.get_context("2d") else return
  loop {
    // The poster hides the pictures, so there is no point in drawing them behind it.
    await until game.phase is not :frozen(_)
    match_screen(canvas)
    match angle {
      :side => side_view.draw(pen, game.act)
      :ring => ring_view.draw(pen, game.act)
    }

    _ = await Window.next_frame()
  }
}

// Gives the canvas as many pixels as it covers, up to two for each of the page's.
fn match_screen(canvas: HTMLCanvasElement) {
  density = min(window.device_pixel_ratio, 2.0)
  width = (F64(canvas.client_width) * density).to_int_clamped(1, 8192)
  height = (F64(canvas.client_height) * density).to_int_clamped(1, 8192)
  if canvas.width != width { canvas.width = width }
  if canvas.height != height { canvas.height = height }
}
