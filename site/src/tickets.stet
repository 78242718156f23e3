// The choice of show on the first screen.
import ./playbill { Show }
import ./show

table pitch(offered: Show) -> Str {
  :matinee => "The ride in slow motion"
  :evening => "Full speed, until you fall"
  :gala    => "Win ten changing laps, steering by the road"
}

// These aren't radio buttons, whose arrow keys are the ones that steer.
pub view Tickets() {
  <div class="tickets" role="group" aria-label="Show">
    for offered in Show.all {
      <button
        aria-label={offered.title}
        aria-describedby="pitch-{offered.name}"
        aria-pressed={offered == show.chosen}
        on.click={show.choose(offered)}
      >
        <span>{offered.title}</span>
        <small id="pitch-{offered.name}">{pitch(offered)}</small>
      </button>
    }
  </div>
}
