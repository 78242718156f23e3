// The humps under the bicycle's path, unrolled into a straight road, and how a square sits on them.
//
// Here a wheel's side is 1. The front axle is at x = 0, and heights go up from the dips.
import math { pi }
import ./crossing { Crossing }
import ./point { Point, mix }
import ./ride { Ride }
import ./ring { side }

// This is enough to fill the widest monitor, even when the camera pulls back for a tall tumble.
pub const humps_in_sight = 80

// A matching hump is an upturned catenary that is 1 long, and meets its neighbors at right angles.
pub const matching_width = F64(1).asinh()

// With a corner in a dip, the axle is half a diagonal up.
pub const level = F64(0.5).sqrt()

pub const wheelbase = 2.0 * matching_width

pub data Hump { number: Int, left: F64, crossing: Crossing }

// A longer hump is the same shape, at a larger scale.
fn Hump.scale(self) -> F64 { in_sides(@crossing.length) }

pub fn Hump.right(self) -> F64 { @left + width_of(@crossing.length) }

pub fn Hump.middle(self) -> F64 { (@left + @right()) / 2.0 }

pub fn Hump.height_at(self, x: F64) -> F64 {
  @scale() * (level - (2.0 * (x - @middle()) / @scale()).cosh() / 2.0)
}

fn in_sides(length: Int) -> F64 { F64(length) / F64(side) }

pub fn width_of(length: Int) -> F64 { in_sides(length) * matching_width }

// The wheel rolls out as much of its edge as it covers of the hump, give or take any skid.
fn Hump.wheel_angle_at(self, x: F64) -> F64 {
  covered = (1.0 + (2.0 * (x - @middle()) / @scale()).sinh()) / 2.0
  rolled = mix(in_sides(@crossing.entry), 1.0 + in_sides(@crossing.exit), covered)
  corners = F64(@number) + rolled.floor()
  corners * pi / 2.0 + (2.0 * rolled.floor_mod(1.0) - 1.0).atan()
}

// How far a straight edge has to be raised to rest on this hump, if any of it is over the hump.
fn Hump.lift_under(self, from: Point, to: Point) -> F64? {
  (first, last) = (max(from.x, @left), min(to.x, @right()))
  if first >= last { return none }

  // It touches where the hump has the same slope, or else as near to there as it reaches.
  slope = (to.y - from.y) / (to.x - from.x)
  x = (@middle() - @scale() * slope.asinh() / 2.0).clamp(first, last)
  @height_at(x) - (from.y + slope * (x - from.x))
}

pub data Wheel { axle: Point, angle: F64 }

// Corners are numbered counterclockwise, so those underneath go from left to right.
pub fn Wheel.corner(self, index: Int) -> Point {
  @axle.plus(Point(0.5, 0.5).turned(@angle - F64(index) * pi / 2.0))
}

pub data Road { humps: List<Hump> }

// `behind` has the humps that were last ridden, oldest first. Those ahead are the ones that the
// bicycle will meet if it steers no further.
pub fn Road.new(behind: [Crossing], ride: Ride) -> Road {
  var crossings = List<Crossing>(), miss = ride.crossing.exit
  crossings.extend(behind)
  crossings.push(ride.crossing)
  for ahead in 1..=humps_in_sight {
    next = Crossing(miss, ride.length_ahead(ahead))
    crossings.push(next)
    miss = next.exit
  }

  var humps = List<Hump>(), start = -ride.progress - behind.sum(passed => Int(passed.length))
  for index, hump in crossings {
    number = ride.humps - behind.size + index
    humps.push(Hump { number, left: width_of(start), crossing: hump })
    start += hump.length
  }

  Road { humps }
}

// The same road as far as the front wheel's hump, with matching humps beyond that.
pub fn Road.matching_ahead(self) -> Road {
  var humps = @humps.filter(hump => hump.left <= 0.0)
  while humps.size < @humps.size {
    last = humps[humps.size - 1]
    crossing = Crossing(last.crossing.exit, side)
    humps.push(Hump { number: last.number + 1, left: last.right(), crossing })
  }

  Road { humps }
}

fn Road.hump_under(self, x: F64) -> Hump {
  @humps.last_where(hump => hump.left <= x) else panic("the wheel is off the road")
}

// The wheel is turned as far as it has rolled, and then lowered until it touches. Nothing here asks
// whether it's in step: a level ride and a bumpy one both come from the shapes alone.
pub fn Road.wheel_at(self, x: F64) -> Wheel {
  sunken = Wheel { axle: Point(x, 0.0), angle: @hump_under(x).wheel_angle_at(x) }
  var height = 0.0
  for index in 0..4 {
    (from, to) = (sunken.corner(index), sunken.corner(index + 1))
    for hump in @humps {
      if hump.lift_under(from, to) is some(lift) { height = max(height, lift) }
    }
  }

  Wheel { ..sunken, axle: Point(x, height) }
}

// How far a misfit throws an axle above the level. A wheel that's in step has no misfit, even on a
// hump that only nearly matches.
pub fn Road.bump_at(self, x: F64) -> F64 {
  if @hump_under(x).crossing.is_in_step() { 0.0 } else { @wheel_at(x).axle.y - level }
}
