// The two steering buttons, and the gauge between them that shows where the next corner will land.
import icons { Icon }
import ./controls
import ./crossing { catch_width, worst_miss }
import ./game
import ./ride { Steer }
import ./steering

pub view Handlebars() {
  <div class="handlebars">
    <Lever way={:inward} label="Swing in"><Icon name={icons.arrow_big_left}/>"In"</Lever>
    <Gauge/>
    <Lever way={:outward} label="Swing out"><Icon name={icons.arrow_big_right}/>"Out"</Lever>
  </div>
}

// The empty `on.pointermove` makes the button follow a pointer that slides off it.
view Lever(way: Steer, label: Str, children: view()) {
  <button
    class="lever"
    class.held={controls.steer == way}
    aria-label={label}
    tabindex="-1"
    on.pointerdown={if event.button == 0 { game.steer(:pointer(event.id), way) }}
    on.pointermove={}
    on.pointerup={controls.release(:pointer(event.id))}
    on.pointercancel={controls.release(:pointer(event.id))}
    on.contextmenu.prevent={}
  >
    children()
  </button>
}

table advice(cue: Steer, is_in_step: Bool) -> Str {
  :inward   | _     => "← Swing in!"
  :outward  | _     => "Swing out! →"
  :straight | true  => "Pure silk!"
  :straight | false => "Steady…"
}

fn percent_of_gauge(miss: Int) -> F64 { 50.0 * F64(miss) / F64(worst_miss) }

view Gauge() {
  live cue = steering.cue(game.act.ride)
  live is_in_step = game.act.ride.crossing.is_in_step()
  live is_curtained = game.show.guide == :road and (@is_in_step or game.act.ride.has_triumphed())

  // What the curtain hides is left out of the page, so that a screen reader can't find it either.
  <div class="gauge" class.astray={@cue != :straight and not @is_curtained}>
    <p class="cue">
      match game.phase {
        :poised => "Ready…"
        :ending | :frozen(_) => if game.act.ride.has_fallen() { "Timber!" } else { "Bravo!" }
        else => if not @is_curtained { "{advice(@cue, @is_in_step)}" }
      }
    </p>
    <div class="track" aria-hidden="true">
      <div class="notch" style.width="{percent_of_gauge(2 * catch_width)}%"></div>
      if not @is_curtained {
        <div class="needle" style.left="{50.0 + percent_of_gauge(game.act.ride.aim())}%"></div>
      }
    </div>
    <p class="legend"><span>"Corner lands late"</span><span>"Corner lands early"</span></p>
    if @is_curtained { <p class="curtain">"Watch the road"</p> }
  </div>
}
