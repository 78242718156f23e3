// The poster that ends a ride, which the player can sign and keep.
import browser
import storage
import widgets/dialog
import ./art/poster
import ./billing
import ./show

live stage_name = storage.slot("stage-name", "")

pub view Finale() {
  live wording = billing.for_poster(show.act.ride, @stage_name.value)
  var notice = ""

  task print {
    restart on @wording

    await next_draw()
    pen = poster_canvas()?.get_context("2d") else return
    poster.draw(pen, show.act, @wording)
  }

  <dialog.AlertDialog class="finale" aria-label="Your poster" on.close={show.leave_ring()}>
    <canvas
      id="poster"
      width="1200"
      height="1680"
      role="img"
      aria-label={@wording.read_aloud()}
    ></canvas>
    <div class="box-office">
      <h2>"What a finish!"</h2>
      <label>
        "Your stage name"
        <input
          maxlength="24"
          placeholder={billing.unknown_star}
          value={@stage_name.value}
          on.input={@stage_name.set(value)}
        />
      </label>
      <button class="primary" autofocus on.click={show.start()}>"Ride again"</button>
      <button on.click={@notice = await save_poster()}>"Save poster"</button>
      <p role="status">{@notice}</p>
    </div>
  </dialog.AlertDialog>
}

fn poster_canvas() -> HTMLCanvasElement? { document.element("canvas#poster") }

// Returns what to tell the player.
fn save_poster() -> Text {
  name = "square-wheel-ring-{show.act.ride.ring.number}.png"
  canvas = poster_canvas() else panic("the poster isn't on show")
  picture = await canvas.blob("image/png") else return "This browser wouldn't print the poster."
  Files.download(File([picture], name, type: "image/png"))
  "Hot off the press."
}
