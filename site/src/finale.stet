// The poster that ends a ride, which the player can sign and keep.
import browser
import storage
import widgets/dialog
import ./art/poster
import ./band
import ./billing
import ./game
import ./presses
import ./records
import ./tickets { ChangeShow }
import ./venue

live stage_name = storage.slot("stage-name", "", shows_notice: false)
live has_save_failed = @stage_name.has_failed or records.has_save_failed or band.is_choice_unsaved

pub view Finale() {
  live wording = billing.for_poster(game.act.ride, @stage_name.value)
  var notice = ""

  task print {
    restart on @wording

    await next_draw()
    pen = poster_canvas()?.get_context("2d") else return
    poster.draw(pen, game.act, @wording)
  }

  <dialog.AlertDialog class="finale" aria-label="Your poster" on.close={game.leave_ring()}>
    <canvas
      id="poster"
      width="1200"
      height="1680"
      role="img"
      aria-label={@wording.read_aloud()}
    ></canvas>
    <div class="box-office" class.wet={presses.is_poster_wet}>
      <h2>
        if game.act.ride.has_triumphed() {
          "A triumph!"
        } else if records.is_held_by(game.act) {
          "A new record!"
        } else {
          "What a finish!"
        }
      </h2>
      <label>
        "Your stage name"
        <input
          maxlength="24"
          placeholder={billing.unknown_star}
          value={@stage_name.value}
          on.input={@stage_name.set(value)}
        />
      </label>
      <button class="primary" autofocus on.click={game.start(game.ring_number)}>
        "Ride again"
      </button>
      <button on.click={game.start(venue.other_than(game.ring_number))}>"Try a new ring"</button>
      <ChangeShow/>
      <button on.click={@notice = await save_poster()}>"Save poster"</button>
      <button on.click={@notice = await copy_link()}>"Copy link to this ring"</button>
      <p role="status">
        if @notice.is_empty() and @has_save_failed {
          "This browser can't keep your record, name or sound."
        } else {
          "{@notice}"
        }
      </p>
    </div>
  </dialog.AlertDialog>
}

fn poster_canvas() -> HTMLCanvasElement? { document.element("canvas#poster") }

// This and `copy_link` return what to tell the player.
fn save_poster() -> Text {
  name = "square-wheel-ring-{game.act.ride.ring.number}.png"
  canvas = poster_canvas() else panic("the poster isn't on show")
  picture = await canvas.blob("image/png") else return "This browser wouldn't print the poster."
  Files.download(File([picture], name, type: "image/png"))
  "Hot off the press."
}

fn copy_link() -> Text {
  if await Clipboard.write(window.location.href) { return "Copied. Go and dare someone." }
  "This browser wouldn't copy it. The link is in the address bar."
}
