// The circus ring, whose humps fan out from the middle like spokes.
//
// A length is measured over the top of a hump, in units of which a wheel's side has `side`. A
// radius is measured from the middle of the ring, in the steps by which the bicycle steers.
import math { tau }
import random

pub const side = 10_000
pub const humps_per_lap = 32
pub const inner_curb = 600
pub const rail = 1400

// The smooth line keeps clear of both edges, so there is always room to swing past it.
pub const innermost_line = 780
pub const outermost_line = 1220

// This is the furthest that the smooth line moves between one hump and the next.
pub const sharpest_bend = 50

pub const ring_count = 9999

pub type RingNumber = Int where 1 <= it <= ring_count
pub type Radius = Int where inner_curb <= it <= rail
pub type LineRadius = Int where innermost_line <= it <= outermost_line
pub type Length = Int where side / 3 <= it <= 2 * side

// `line` has the radius at which each hump is exactly one side long. That also says how wide the
// hump's wedge is: where the humps bunch the line swings out, and where they spread it swings in.
pub type Ring { pub readonly number: RingNumber, line: List<LineRadius> }
  claim @line.size == humps_per_lap
  claim every hump in 1..humps_per_lap { is_gentle(@line[hump - 1], @line[hump]) }
  claim is_gentle(@line[humps_per_lap - 1], @line[0])

spec fn is_gentle(from: Int, to: Int) -> Bool { (to - from).abs() <= sharpest_bend }

// The ring's number seeds a wavy line, which is then held to bends that the bicycle can follow.
pub fn Ring.new(number: RingNumber) -> Ring {
  wanted = wavy_line(number)
  first = wanted[0]
  var line: List<LineRadius> = [first]
  for hump in 1..humps_per_lap {
    invariant line.size == hump and line[0] == first
    invariant (line[hump - 1] - first).abs() <= (humps_per_lap - hump + 1) * sharpest_bend

    // The line has to stay near enough to its start to join up with it.
    way_home = (humps_per_lap - hump) * sharpest_bend
    homeward = Int(wanted[hump]).clamp(first - way_home, first + way_home)
    previous = line[hump - 1]
    line.push(homeward.clamp(previous - sharpest_bend, previous + sharpest_bend))
  }

  Ring { number, line }
}

// Humps are counted from the start of the ride, and go on past the end of a lap.
pub fn Ring.line_at(self, hump: Int) -> LineRadius { @line[hump.floor_mod(humps_per_lap)] }

pub fn Ring.hump_length(self, hump: Int, radius: Radius) -> Length {
  // A hump is short inside the line, long outside it, and matches the wheel on it.
  claim (result < side) == (radius < @line_at(hump))
  claim (result > side) == (radius > @line_at(hump))

  // It widens as a wedge does, so a small stray makes only a small misfit.
  claim 0 <= side * radius - result * @line_at(hump) < @line_at(hump)

  side * radius / @line_at(hump)
}

// The line that was found on one lap is still there on the next.
pub proof fn every_lap_is_alike(ring: Ring, hump: u32) {
  claim ring.line_at(Int(hump) + humps_per_lap) == ring.line_at(hump)
  claim if hump < humps_per_lap { ring.line_at(hump) == ring.line[hump] }
}

// The angle from the starting line to each dip, ending with the whole turn back to the first.
pub fn Ring.dip_angles(self) -> List<F64> {
  whole = @line.sum(radius => 1.0 / F64(radius))
  var angles: List<F64> = [0.0]
  for hump, radius in @line { angles.push(angles[hump] + tau / F64(radius) / whole) }

  angles
}

data Wave { per_lap: F64, height: F64, shift: F64 }

fn wavy_line(number: RingNumber) -> List<LineRadius> {
  var rng = random.new(number)
  var waves = List<Wave>()
  for (per_lap, lowest, highest) in [(1.0, 70, 120), (2.0, 70, 95), (3.0, 10, 45)] {
    waves.push(Wave { per_lap, height: F64(rng.between(lowest, highest)), shift: rng.float() })
  }

  middle = F64(inner_curb + rail) / 2.0
  List.filled_by(humps_per_lap, hump => {
    lap = F64(hump) / F64(humps_per_lap)
    swing = waves.sum(wave => wave.height * (tau * (wave.per_lap * lap + wave.shift)).sin())
    LineRadius((middle + swing).to_int_clamped(innermost_line, outermost_line))
  })
}
