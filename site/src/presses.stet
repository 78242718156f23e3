// Keeps a tap or a click that was meant for one screen from pressing what has taken its place.
import browser
import ./show

// The pointers that are down, and whose presses count.
var heeded = Set<Int>()

// Whether the press that last began or ended counts. A click follows that one.
var is_latest_heeded = true

// Hears each press on its way down to a control, so that no control has to check for itself.
pub fn screen(page: HTMLElement) {
  page.on_pointerdown(event => {
    @is_latest_heeded = not show.is_poster_wet
    if @is_latest_heeded { @heeded.add(event.pointer_id) } else { event.stop_propagation() }
  }, capture: true)

  page.on_pointerup(event => @is_latest_heeded = lift(event.pointer_id), capture: true)
  page.on_pointercancel(event => _ = lift(event.pointer_id), capture: true)

  // A mousedown would move the focus, and a click with no count comes from a key.
  page.on_mousedown(event => drop_unless_heeded(event), capture: true)
  page.on_click(event => if event.detail > 0 { drop_unless_heeded(event) }, capture: true)
}

fn lift(pointer: Int) -> Bool { @heeded.swap_remove(pointer) }

fn drop_unless_heeded(event: Event) {
  if @is_latest_heeded { return }
  event.prevent_default()
  event.stop_propagation()
}

// A finger that was already down when the poster opened was steering.
task forget_steering {
  run while show.is_poster_wet

  @heeded = Set()
}
