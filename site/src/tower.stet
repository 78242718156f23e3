// The rider and the acrobats, stacked on the bicycle.
import math { tau }
import ./bicycle { Bicycle, handlebar, saddle }
import ./figure { Figure }
import ./point { Point }
import ./ride { Ride }
import ./ring { humps_per_lap }
import ./road { Road, wheelbase }

// A new acrobat is in the air for this many humps.
const leap_humps = 2.0

// `strength` runs from 0, for a tower that is still, to 1 as it falls.
pub data Sway { strength: F64, seconds: F64 }

fn Sway.lean_at(self, story: Int) -> F64 {
  0.42 * @strength * (@seconds * 5.0 - F64(story) * 0.55).sin()
}

// What the performers feel of the road: how far it tips the bicycle forward, and how far it lifts
// it.
data Bump { tilt: F64, heave: F64 }

fn Bump.new(road: Road, front_x: F64) -> Bump {
  (rear, front) = (road.bump_at(front_x - wheelbase), road.bump_at(front_x))
  Bump { tilt: (rear - front).atan2(wheelbase), heave: (rear + front) / 2.0 }
}

// Gives the figures from the rider up. As `triumph` goes from 0 to 1, the last acrobat leaps on,
// and the tower straightens up for its poster.
pub fn stack(ride: Ride, road: Road, sway: Sway, triumph: F64) -> List<Figure> {
  unrest = 1.0 - triumph
  bicycle = Bicycle(road)
  pedals = [bicycle.pedal(false), bicycle.pedal(true)]
  lean = unrest * (Bump(road, 0.0).tilt + sway.lean_at(0) / 2.0)
  var figures: List<Figure> = [
    figure.riding(bicycle.place(saddle), lean, bicycle.place(handlebar), pedals),
  ]

  for story in 1..=ride.acrobats() {
    acrobat = balance(story, figures[story - 1].perch(), road, sway, unrest)
    is_newest = story == ride.acrobats()
    figures.push(if is_newest { leap(acrobat, leap_share(ride, triumph)) } else { acrobat })
  }

  for edit performer in figures { performer.is_alarmed = unrest * sway.strength > 0.4 }

  figures
}

// A jolt takes time to climb the tower, and grows as it goes.
fn balance(story: Int, perch: Point, road: Road, sway: Sway, unrest: F64) -> Figure {
  Bump { tilt, heave } = Bump(road, -min(0.09 * F64(story), 3.0))
  jolt = (tilt + 0.3 * heave) * (1.0 + 0.4 * F64(story))
  lean = unrest * (jolt + sway.lean_at(story)).clamp(-0.7, 0.7)
  figure.standing(story, perch.plus(Point(0.0, 0.3 * unrest * max(heave, 0.0))), lean, 2.0 * lean)
}

// The number of acrobats, rising smoothly as each one leaps, for a camera to follow.
pub fn height(ride: Ride, triumph: F64) -> F64 {
  max(F64(ride.acrobats()) - (1.0 - leap_share(ride, triumph)).powi(2), 0.0)
}

// How much of the newest acrobat's leap is over. A bicycle that has triumphed has stopped, so that
// leap goes by the clock.
fn leap_share(ride: Ride, triumph: F64) -> F64 {
  if ride.has_triumphed() { return min(2.0 * triumph, 1.0) }
  into_lap = F64(ride.humps % humps_per_lap) + ride.share_of_hump()
  min(into_lap / leap_humps, 1.0)
}

// An acrobat somersaults in from the wings.
fn leap(landed: Figure, share: F64) -> Figure {
  to_go = 1.0 - share
  offset = Point(7.0 * to_go * to_go + to_go, 3.0 * to_go - 4.5 * to_go * to_go)
  Figure { ..landed, hips: landed.hips.plus(offset), lean: landed.lean + 2.0 * tau * to_go * to_go }
}
