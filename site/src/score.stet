// What the band plays. It only gets through its tune while the corners drop into the dips.
import ./crossing { worst_miss }
import ./ride { Ride }

pub type Voice = calliope | brass | drum

// `pitch` is a MIDI note number, and the times are in seconds.
pub data Note { voice: Voice, pitch: Int, delay: F64 = 0.0, length: F64, volume: F64 }

// The opening of Fučík's "Entry of the Gladiators", with a beat for each hump.
const march: List<List<Int>> = [
  [84, 83], [82, 83, 82, 81], [80, 79], [78, 79],
  [81, 80], [79, 80, 79, 78], [77, 76], [75, 76],
  [79, 74], [73, 74], [79, 74], [73, 74],
  [71, 72, 73, 74], [75, 76, 77, 78], [79, 80, 81, 83], [81, 79],
]

// What to play for all that happened between two moments of a ride, which are under a hump apart.
pub fn between(before: Ride, after: Ride) -> List<Note> {
  if after.has_fallen() and not before.has_fallen() {
    return [clunk(worst_miss)] + phrase(:brass, [58, 57, 56, 55], 1.7)
  }

  if after.humps == before.humps { return [] }
  miss = after.crossing.entry
  var notes: List<Note> = if miss == 0 {
    beat(before.humps, after.hump_seconds())
  } else {
    [clunk(miss)]
  }

  if after.acrobats() > before.acrobats() { notes.append(phrase(:brass, [60, 64, 67, 72], 0.6)) }
  notes
}

fn beat(number: Int, seconds: F64) -> List<Note> {
  oompah = phrase(:calliope, if number % 2 == 0 { [48, 55] } else { [43, 55] }, seconds)
  phrase(:calliope, march[number % march.size], seconds) + oompah
}

fn phrase(voice: Voice, pitches: [Int], seconds: F64) -> List<Note> {
  gap = seconds / F64(pitches.size)
  volume = if voice == :brass { 0.09 } else { 0.14 }
  List.filled_by(pitches.size, index => {
    Note { voice, pitch: pitches[index], delay: F64(index) * gap, length: 1.8 * gap, volume }
  })
}

fn clunk(miss: Int) -> Note {
  Note {
    voice: :drum,
    pitch: 50,
    length: 0.25,
    volume: 0.08 + 0.25 * F64(miss.abs()) / F64(worst_miss),
  }
}
