// The Great Square Wheel Ride.
import browser
import widgets/shortcuts
import ./band { Speaker, WebAudio }
import ./boards { Marquee, Scoreboard }
import ./controls
import ./finale { Finale }
import ./game
import ./handlebars { Handlebars }
import ./pictures { Picture }
import ./presses
import ./tickets { ChangeShow, Tickets }
import ./toolbar { Toolbar }

with Speaker = WebAudio {}

var listener = shortcuts.Listener()

fn press_key(event: KeyEvent) {
  if @listener.press(event, toolbar.commands) is some(command) and not event.repeat {
    toolbar.run(command)
  }

  if event.ctrl or event.alt or event.meta { return }
  way = controls.steer_for_key(event.code) else return
  event.prevent_default()
  game.steer(:keyboard(event.code), way)
}

view Page() {
  <main
    class="light"
    on.mount={presses.screen(element)}
    on.keydown={press_key(event)}
    on.keyup={controls.release(:keyboard(event.code))}
  >
    <Marquee/>
    <Picture angle={:side}/>
    <Picture angle={:ring}/>
    <Handlebars/>
    <Scoreboard/>
    <Toolbar/>
    match game.phase {
      :waiting(_) => <Welcome/>
      :paused => <Intermission/>
      :frozen(_) => <Finale/>
      else => {}
    }
  </main>
}

view Welcome() {
  live goal = match game.show.guide {
    :gauge => "keep the diamond on the gold"
    :road => "turn the next hump gold"
  }

  <Tickets/>
  <section class="placard welcome">
    <h2>"Ladies and gentlemen!"</h2>
    <p>
      "A square wheel glides when each hump is just as long as its side. "
      "Ours are too short (−) near the middle, and too long (+) at the rail."
    </p>
    <p>
      <strong>"Swing in and out with ← and →, and {@goal}. "</strong>
      "Every lap earns an acrobat."
    </p>
    <div class="choices">
      <button class="primary" autofocus on.click={game.start(game.ring_number)}>"Ride!"</button>
      if game.has_closed_poster {
        <button on.click={game.return_to_poster()}>"See poster"</button>
      }
    </div>
  </section>
}

view Intermission() {
  <section class="placard">
    <h2>"Intermission"</h2>
    <p>"Nobody move."</p>
    <button class="primary" autofocus on.click={game.resume()}>"On with the show"</button>
    <ChangeShow/>
  </section>
}
