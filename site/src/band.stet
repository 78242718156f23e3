// Plays notes through the browser, unless the player has asked for quiet.
import browser
import storage
import ./score { Note, Voice }

var audio: AudioContext? = none

// Every note reaches the speaker through this.
var outlet: GainNode? = none

live wants_sound = storage.slot("sound", true, shows_notice: false)

pub live is_on = @wants_sound.value
pub live is_choice_unsaved = @wants_sound.has_failed

pub fn toggle() { @wants_sound.set(not @is_on) }

pub fn play(note: Note) {
  if @is_on { Speaker.sound(note) }
}

pub port Speaker {
  // A browser allows sound only after a click or a key press, so this has to be called from one.
  wake()
  sound(note: Note)
}

pub data WebAudio {}

pub WebAudio is Speaker {
  fn wake(self) { open_audio() }
  fn sound(self, note: Note) { synthesize(note) }
}

fn open_audio() {
  if @audio is none and window.supports("AudioContext") { @audio = AudioContext() }
}

// A browser may withhold sound until a finger has lifted, or stop it for a phone call.
task follow_browser {
  run while @audio is not none

  context = @audio else return
  document.on_pointerup(_ => ask_for_sound(context), capture: true)
  document.on_keydown(_ => ask_for_sound(context), capture: true)

  // The context's clock stops with the sound, so the notes that were cut short would come back
  // late. They go with the old outlet.
  loop {
    fresh = GainNode(context)
    fresh.connect(context.destination)
    @outlet = fresh
    _ = await context.next_statechange()
    fresh.disconnect()
  }
}

// A refusal does no harm, since the next press or note asks again.
action ask_for_sound(context: AudioContext) {
  overlap if running

  if context.state != :running {
    await context.resume() catch _ {}
  }
}

table waveform(voice: Voice) -> OscillatorType {
  :calliope => :triangle
  :brass    => :sawtooth
  :drum     => :square
}

fn synthesize(note: Note) {
  context = @audio else return
  speaker = @outlet else return
  if context.state != :running {
    ask_for_sound(context)
    return
  }

  start = context.current_time + note.delay
  end = start + note.length

  hertz = 440.0 * (F64(note.pitch - 69) / 12.0).exp2()
  tone = OscillatorNode(context, frequency: hertz, type: waveform(note.voice))
  if note.voice == :drum {
    tone.frequency.exponential_ramp_to_value_at_time(hertz / 4.0, end)
  }

  envelope = GainNode(context)
  envelope.gain.set_value_at_time(note.volume, start)
  envelope.gain.exponential_ramp_to_value_at_time(0.002, end)
  tone.connect(envelope)
  envelope.connect(speaker)
  tone.start(start)
  tone.stop(end)
}
