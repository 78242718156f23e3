// The choice of show on the first screen, and the way back to it.
import ./game
import ./playbill { Show }
import ./presses

// These aren't radio buttons, whose arrow keys are the ones that steer.
pub view Tickets() {
  <div class="tickets" role="group" aria-label="Show">
    for offered in Show.all {
      <button
        aria-label={offered.title}
        aria-describedby="pitch-{offered.name}"
        aria-pressed={offered == game.show}
        on.click={game.choose(offered)}
      >
        <span>{offered.title}</span>
        <small id="pitch-{offered.name}">{offered.pitch}</small>
      </button>
    }
  </div>
}

pub view ChangeShow() {
  fn leave(click: PointerEvent) {
    presses.vacate(click)
    game.leave_ring()
  }

  <button on.click={leave(event)}>"Change show"</button>
}
