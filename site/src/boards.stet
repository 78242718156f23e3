// The billing over the stage, and the scoreboard beside it.
import ./billing
import ./game
import ./records

pub view Marquee() {
  live acrobats = game.act.ride.acrobats()
  live bill = if game.phase is :waiting(_) {
    billing.overture
  } else {
    billing.for_tower(@acrobats)
  }

  <header class="billing" aria-live="polite">
    <p class="herald">{@bill.herald}</p>
    <h1 key={@bill.headline}>{@bill.headline}</h1>
    <p class="boast">{@bill.boast}</p>
  </header>
}

pub view Scoreboard() {
  live wobble = game.act.ride.wobble_percent()

  <section class="scoreboard" aria-label="Score">
    <p class="venue">
      <span id="show">{game.show.title}</span>" in Ring "<span id="ring">{game.ring_number}</span>
    </p>
    <dl>
      <div><dt>"Acrobats"</dt><dd id="acrobats">{game.act.ride.acrobats()}</dd></div>
      <div><dt>"Humps"</dt><dd id="humps">{game.act.ride.humps}</dd></div>
      if game.show.tally == :silk {
        <div><dt>"Pure silk"</dt><dd id="silk">{game.act.ride.silky_humps}</dd></div>
      }
      <div><dt>"Record"</dt><dd id="record">{records.of(game.show)}</dd></div>
    </dl>
    <div class="wobble" role="meter" aria-label="Wobble" aria-valuenow={@wobble}>
      "Wobble"
      <div class="tube"><div style.width="{@wobble}%"></div></div>
    </div>
  </section>
}
