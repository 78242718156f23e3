// The buttons in the corner of the stage, and their keys.
import icons { Icon }
import widgets/shortcuts
import ./band
import ./game

pub type Command = pause | sound

pub live commands = [
  shortcuts.Command { id: Command.pause, label: "Pause", keys: "p" },
  shortcuts.Command { id: Command.sound, label: "Sound", keys: "m" },
]

pub fn run(command: Command) {
  match command {
    :pause => if game.phase == :paused { game.resume() } else { game.pause() }
    :sound => band.toggle()
  }
}

pub view Toolbar() {
  <div class="toolbar">
    if game.is_under_way {
      <button aria-label="Pause" title="Pause (P)" on.click={run(:pause)}>
        <Icon name={icons.pause}/>
      </button>
    }
    <button
      aria-label={if band.is_on { "Turn sound off" } else { "Turn sound on" }}
      title="Sound (M)"
      on.click={run(:sound)}
    >
      <Icon name={if band.is_on { icons.volume_2 } else { icons.volume_x }}/>
    </button>
  </div>
}
