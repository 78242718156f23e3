import browser
import ./act { Act }
import ./art/side_view

var act = Act(1)

fn animate(canvas: HTMLCanvasElement) {
  pen = canvas.get_context("2d") else return
  var last_frame = await Window.next_frame()
  loop {
    now = await Window.next_frame()
    @act.advance(min(now - last_frame, 100.0), :understudy)
    last_frame = now
    side_view.draw(pen, @act)
  }
}

view Page() {
  <main>
    <canvas
      id="side-view"
      width="900"
      height="560"
      role="img"
      aria-label="The bicycle, from the side"
      on.mount={await animate(element)}
    ></canvas>
  </main>
}
