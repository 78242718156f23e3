// The final tumble, which slows to a stop while everyone is still in the air.
import ./bicycle { Bicycle }
import ./figure { Figure }
import ./point { Point, mix }
import ./ride { Ride }
import ./road { Wheel, wheelbase }

pub const duration_ms = 1800.0

// Steps of the golden ratio spread things out evenly, without making a pattern.
const golden_step = 0.618034

// `share` runs from 0 as the tower breaks, to 1 when it's frozen. `way` is 1 for a fall over the
// handlebars, and -1 for one off the back.
pub data Tumble { share: F64, way: F64, seed: F64 }

pub fn Tumble.new(ride: Ride, ms: F64) -> Tumble {
  Tumble {
    share: 1.0 - (1.0 - ms / duration_ms).powi(3),
    way: if ride.crossing.exit > 0 { 1.0 } else { -1.0 },
    seed: F64(ride.humps + ride.radius),
  }
}

// The bicycle rears up on one wheel.
pub fn Tumble.buck(self, bicycle: Bicycle) -> Bicycle {
  pivot = if @way > 0.0 { bicycle.front.axle } else { bicycle.rear.axle }
  angle = 0.55 * @way * @share
  Bicycle { rear: swing(bicycle.rear, pivot, angle), front: swing(bicycle.front, pivot, angle) }
}

fn swing(wheel: Wheel, pivot: Point, angle: F64) -> Wheel {
  Wheel { ..wheel, axle: pivot.plus(wheel.axle.minus(pivot).turned(angle)) }
}

pub fn Tumble.fling(self, tower: [Figure]) -> List<Figure> {
  tower.map(performer => {
    whim = @seed + 2.4 * F64(performer.story)
    Figure {
      ..performer.flailing(@share, whim + 9.0 * @share),
      hips: performer.hips.toward(@final_place(performer.story, tower.size), @share),
      lean: mix(performer.lean, @way * (1.0 + (2.4 * F64(performer.story)).floor_mod(6.3)), @share),
    }
  })
}

// The troupe fans out over the bicycle, in a cloud that has room for them all.
fn Tumble.final_place(self, story: Int, count: Int) -> Point {
  spread = F64(count - 1).sqrt()
  across = (F64(story) * golden_step + 0.75).floor_mod(1.0) - 0.5
  up = F64(story) / F64(count)
  Point(@way * (0.3 + 2.3 * spread * across) - wheelbase / 2.0, 3.15 + 1.2 * spread * up)
}
