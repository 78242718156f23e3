// The bicycle stands wherever the road has put its two wheels.
import math { pi }
import ./point { Point }
import ./road { Road, Wheel, wheelbase }

// These are measured from midway between the axles.
pub const saddle = Point(-0.3, 1.05)
pub const handlebar = Point(0.42, 1.3)
pub const crank = Point(0.0, 0.22)

pub data Bicycle { rear: Wheel, front: Wheel }

pub fn Bicycle.new(road: Road) -> Bicycle {
  Bicycle { rear: road.wheel_at(-wheelbase), front: road.wheel_at(0.0) }
}

fn Bicycle.middle(self) -> Point { @rear.axle.toward(@front.axle, 0.5) }

// How far the frame is tipped forward.
fn Bicycle.tilt(self) -> F64 {
  (@rear.axle.y - @front.axle.y).atan2(@front.axle.x - @rear.axle.x)
}

// Where a part of the frame is.
pub fn Bicycle.place(self, part: Point) -> Point { @middle().plus(part.turned(@tilt())) }

pub fn Bicycle.pedal(self, is_near: Bool) -> Point {
  @place(crank).plus(Point(0.17, 0.0).turned(@rear.angle + (if is_near { 0.0 } else { pi })))
}
