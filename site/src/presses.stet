// Keeps a tap or a click that was meant for one screen from pressing what has taken its place. For
// a moment after the change, a press that begins on a new poster, or where "Change show" was,
// doesn't count.
import browser
import ./game

const poster_wait = 1s
const vacated_wait = 500ms

// How far off a button, in pixels, the second half of a double tap may land.
const fingertip = 20.0

// A part of the window, in pixels.
data Place { left: F64, top: F64, width: F64, height: F64 }

fn Place.is_under(self, x: F64, y: F64) -> Bool {
  -fingertip <= x - @left <= @width + fingertip and -fingertip <= y - @top <= @height + fingertip
}

var has_poster_dried = false

pub live is_poster_wet = game.is_poster_new and not @has_poster_dried

// Where a button was, that has just given way to the first screen.
var vacated: Place? = none

// The pointers that are down, and whose presses count.
var heeded = Set<Int>()

// Whether the press that last began or ended counts. A click follows that one.
var is_latest_heeded = true

// Hears each press on its way down to a control, so that no control has to check for itself.
pub fn screen(page: HTMLElement) {
  page.on_pointerdown(event => {
    @is_latest_heeded = not is_stray(event)
    if @is_latest_heeded { @heeded.add(event.pointer_id) } else { event.stop_propagation() }
  }, capture: true)

  page.on_pointerup(event => @is_latest_heeded = lift(event.pointer_id), capture: true)
  page.on_pointercancel(event => _ = lift(event.pointer_id), capture: true)

  // A mousedown would move the focus, and a click with no count comes from a key.
  page.on_mousedown(event => drop_unless_heeded(event), capture: true)
  page.on_click(event => if event.detail > 0 { drop_unless_heeded(event) }, capture: true)
}

// Whether a press that's just beginning was meant for the screen before.
fn is_stray(press: MouseEvent) -> Bool {
  match game.phase {
    :frozen(_) => @is_poster_wet
    :waiting(_) => @vacated is some(place) and place.is_under(press.client_x, press.client_y)
    :poised | :riding | :paused | :ending => false
  }
}

task dry_poster {
  restart on game.is_poster_new

  @has_poster_dried = false
  if not game.is_poster_new { return }

  // A finger that was already down when the poster opened was steering.
  @heeded = Set()
  await sleep(poster_wait)
  @has_poster_dried = true
}

// Has the first screen ignore presses, for a moment, where the button that was clicked has been.
pub action vacate(click: PointerEvent) {
  restart if running

  (left, top) = (click.client_x - click.x, click.client_y - click.y)
  @vacated = Place { left, top, width: click.width, height: click.height }
  await sleep(vacated_wait)
  @vacated = none
}

fn lift(pointer: Int) -> Bool { @heeded.swap_remove(pointer) }

fn drop_unless_heeded(event: Event) {
  if @is_latest_heeded { return }
  event.prevent_default()
  event.stop_propagation()
}
