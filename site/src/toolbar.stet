// The buttons in the corner of the stage, and their keys.
import icons { Icon }
import widgets/shortcuts
import ./show

pub type Command = pause

pub live commands = [shortcuts.Command { id: Command.pause, label: "Pause", keys: "p" }]

pub fn run(command: Command) {
  match command {
    :pause => if show.phase == :paused { show.resume() } else { show.pause() }
  }
}

pub view Toolbar() {
  <div class="toolbar">
    if show.is_under_way {
      <button aria-label="Pause" title="Pause (P)" on.click={run(:pause)}>
        <Icon name={icons.pause}/>
      </button>
    }
  </div>
}
