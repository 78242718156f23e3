// The circus ring, whose humps fan out from the middle like spokes.
//
// A length is measured over the top of a hump, in units of which a wheel's side has `side`. A
// radius is measured from the middle of the ring, in the steps by which the bicycle steers.
import math { tau }
import random
import ./crossing

pub const side = 10_000
pub const humps_per_lap = 32
pub const inner_curb = 600
pub const rail = 1400

// The smooth line keeps clear of both edges, so there is always room to swing past it.
pub const innermost_line = 780
pub const outermost_line = 1220

// This is the furthest that any ring's smooth line moves between one hump and the next.
pub const sharpest_bend = 50

// When the humps are relaid, at least this many would be red on the line before.
const fewest_new_humps = 8

pub const ring_count = 9999

pub type RingNumber = Int where 1 <= it <= ring_count
pub type Radius = Int where inner_curb <= it <= rail
pub type LineRadius = Int where innermost_line <= it <= outermost_line

// How sharply a ring's line bends at its worst. No ring's is anywhere near straight.
type Bend = Int where sharpest_bend / 2 <= it <= sharpest_bend
pub type Length = Int where side / 3 <= it <= 2 * side

// `radii` has the radius at which each hump is exactly one side long. That also says how wide the
// hump's wedge is: where the humps bunch the line swings out, and where they spread it swings in.
type Line { radii: List<LineRadius> }
  claim @radii.size == humps_per_lap
  claim every hump in 1..humps_per_lap { is_gentle(@radii[hump - 1], @radii[hump]) }
  claim is_gentle(@radii[humps_per_lap - 1], @radii[0])

spec fn is_gentle(from: Int, to: Int) -> Bool { (to - from).abs() <= sharpest_bend }

// This sets out from `first`, and follows `wanted` by bends that the bicycle can follow.
fn Line.new(first: LineRadius, wanted: [LineRadius]) -> Line {
  claim result.radii[0] == first

  var radii: List<LineRadius> = [first]
  for hump in 1..humps_per_lap {
    invariant radii.size == hump and radii[0] == first
    invariant (radii[hump - 1] - first).abs() <= (humps_per_lap - hump + 1) * sharpest_bend

    // The line has to stay near enough to its start to join up with it.
    way_home = (humps_per_lap - hump) * sharpest_bend
    homeward = Int(wanted[hump]).clamp(first - way_home, first + way_home)
    previous = radii[hump - 1]
    radii.push(homeward.clamp(previous - sharpest_bend, previous + sharpest_bend))
  }

  Line { radii }
}

// How far the line moves from this hump to the next.
fn Line.bend_after(self, hump: Int) -> Int {
  (Int(@radii[(hump + 1) % humps_per_lap]) - @radii[hump]).abs()
}

fn Line.worst_bend(self) -> Int {
  claim every hump in 0..humps_per_lap { @bend_after(hump) <= result }
  claim any hump in 0..humps_per_lap { @bend_after(hump) == result }

  List.filled_by(humps_per_lap, hump => @bend_after(hump)).max() else panic("a lap has no humps")
}

// How many of this line's humps would be red for a rider who kept to another.
fn Line.misfits_along(self, ridden: Line) -> Int {
  lengths = List.filled_by(humps_per_lap, hump => side * ridden.radii[hump] / @radii[hump])
  lengths.count(length => not crossing.fits(length))
}

// The line for the lap after this one. Wavy lines are drawn until one is new enough.
fn Line.relaid(self, edit rng: random.Rng) -> Line {
  claim result.radii[0] == @radii[0] and result.misfits_along(self) >= 8

  first = @radii[0]
  loop {
    // The waves are turned round the ring until they pass nearest to where every lap starts.
    waves = wavy_line(edit rng)
    humps = List.filled_by(humps_per_lap, hump => hump)
    start = humps.min_by(hump => (waves[hump] - first).abs()) else panic("a lap has no humps")
    line = Line(first, waves[start..] + waves[..start])
    if line.misfits_along(self) >= fewest_new_humps { return line }
  }
}

// `lines` has the smooth line for each lap, and the last of them stays down for good.
pub type Ring { pub readonly number: RingNumber, lines: List<Line>, pub readonly worst_bend: Bend }
  claim @lines.size >= 1
  claim every line in @lines {
    every hump in 0..humps_per_lap { line.bend_after(hump) <= @worst_bend }
  }
  // They all cross the starting line at one place, so each leads as gently into the next.
  claim every line in @lines { line.radii[0] == @lines[0].radii[0] }

// The ring's number seeds all of its lines, and the first is the same however many there are.
pub fn Ring.new(number: RingNumber, line_count: Int = 1) -> Ring {
  claim result.number == number and result.line_count() == max(line_count, 1)
  claim every lap in 1..result.lines.size {
    result.lines[lap].misfits_along(result.lines[lap - 1]) >= 8
  }

  // The worst bend is one that's really there, so it holds the bicycle back no more than it must.
  claim any line in result.lines {
    any hump in 0..humps_per_lap { line.bend_after(hump) == result.worst_bend }
  }

  var rng = random.new(number)
  waves = wavy_line(edit rng)
  var lines: List<Line> = [Line(waves[0], waves)]
  for lap in 1..line_count { lines.push(lines[lap - 1].relaid(edit rng)) }

  worst_bend = lines.map(line => line.worst_bend()).max() else panic("a ring has no line")
  Ring { number, lines, worst_bend: Bend(worst_bend) }
}

pub spec fn Ring.line_count(self) -> Int { @lines.size }

// Humps are counted from the start of the ride, and go on past the end of a lap.
fn Ring.line_for(self, hump: Int) -> read Line {
  @lines[(hump / humps_per_lap).clamp(0, @lines.size - 1)]
}

pub fn Ring.line_at(self, hump: Int) -> LineRadius {
  @line_for(hump).radii[hump.floor_mod(humps_per_lap)]
}

// Whether this hump is the first of a new line.
pub fn Ring.is_relaid_at(self, hump: Int) -> Bool {
  hump % humps_per_lap == 0 and 0 < hump / humps_per_lap < @lines.size
}

pub fn Ring.hump_length(self, hump: Int, radius: Radius) -> Length {
  // A hump is short inside the line, long outside it, and matches the wheel on it.
  claim (result < side) == (radius < @line_at(hump))
  claim (result > side) == (radius > @line_at(hump))

  // It widens as a wedge does, so a small stray makes only a small misfit.
  claim 0 <= side * radius - result * @line_at(hump) < @line_at(hump)

  side * radius / @line_at(hump)
}

// Unless the humps are relaid, the line that was found on one lap is still there on the next.
pub proof fn every_lap_is_alike(ring: Ring, hump: u32) {
  claim if ring.line_count() == 1 {
    ring.line_at(Int(hump) + humps_per_lap) == ring.line_at(hump)
  }

  claim if hump < humps_per_lap { ring.line_at(hump) == ring.lines[0].radii[hump] }
}

// The angle from the starting line to each dip, ending with the whole turn back to the first, as
// the ring is laid after this many humps.
pub fn Ring.dip_angles(self, humps: Int) -> List<F64> {
  radii = @line_for(humps).radii
  whole = radii.sum(radius => 1.0 / F64(radius))
  var angles: List<F64> = [0.0]
  for hump, radius in radii { angles.push(angles[hump] + tau / F64(radius) / whole) }

  angles
}

data Wave { per_lap: F64, height: F64, shift: F64 }

fn wavy_line(edit rng: random.Rng) -> List<LineRadius> {
  var waves = List<Wave>()
  for (per_lap, lowest, highest) in [(1.0, 70, 120), (2.0, 70, 95), (3.0, 10, 45)] {
    waves.push(Wave { per_lap, height: F64(rng.between(lowest, highest)), shift: rng.float() })
  }

  middle = F64(inner_curb + rail) / 2.0
  List.filled_by(humps_per_lap, hump => {
    lap = F64(hump) / F64(humps_per_lap)
    swing = waves.sum(wave => wave.height * (tau * (wave.per_lap * lap + wave.shift)).sin())
    LineRadius((middle + swing).to_int_clamped(innermost_line, outermost_line))
  })
}
